// What the page does while a tab has changes that it couldn't save.
import json
import test_tabs { BrowserTab, css, open_tab }
import ../model/council { Council }
import ../model/fixtures { todays_meeting, werk_nord }
import ./saves { download, restore_from, store_council, store_text, warns_of_unsaved }
import ./steps { answer, figures, open_council, open_part }

with test_tabs

// "Stay on the list" is chosen while the storage is full, which it still is afterward.
fn open_unsaved() -> BrowserTab {
  tab = open_council(werk_nord())
  tab.click("Rules")
  tab.set_storage_full(true)
  tab.click("Stay on the list")
  tab
}

fn go_to_todays_meeting(tab: BrowserTab) {
  tab.click("Meetings")
  tab.click("Regular meeting on Mar 1, 2027")
}

fn record_meeting(tab: BrowserTab) {
  go_to_todays_meeting(tab)
  tab.click("Record as held")
  tab.click("Save")
}

fn is_held(tab: BrowserTab) -> Bool {
  go_to_todays_meeting(tab)
  tab.is_visible("Withdraw the record")
}

test "every screen warns of unsaved changes and offers them as a backup, until they're saved" {
  set_time_limit(3m)

  tab = open_unsaved()
  if tab.is_visible("Dismiss") { tab.click("Dismiss") }
  record_meeting(tab)
  expect warns_of_unsaved(tab)
  for screen in ["Meetings", "Substitutes", "Lists", "Rules", "Absences"] {
    tab.click(screen)
    expect warns_of_unsaved(tab) and not tab.is_visible("Dismiss")
  }

  backup = json.decode<Council>(download(tab, "Download a backup with these changes"))
  expect not backup.roll.rules.minimum_crosses_lists
  expect backup.meetings.all[todays_meeting].is_held()

  tab.set_storage_full(false)
  tab.click("Add an absence")
  tab.type("Who", "Bert")
  tab.click("Save")
  expect not warns_of_unsaved(tab)
  tab.reload()
  expect tab.is_visible("Edit Bert, from Mar 1, 2027") and is_held(tab)
  tab.click("Rules")
  expect tab.is_checked("Stay on the list") and not warns_of_unsaved(tab)
}

test "the warning stays in view, fits a phone, and isn't printed" {
  set_time_limit(3m)

  tab = open_unsaved()
  (width, height) = each((1280, 600), (780, 600), (360, 640))
  tab.resize(width, height)
  tab.click("Leave the seat empty")
  (bar, warning) = (tab.bounding_box(css(".shell > header")), tab.bounding_box(css(".unsaved")))
  expect warning.y >= 0.0 and warning.y + warning.height <= F64(height) / 2.0
  expect not warning.overlaps(bar) and not tab.overflows_horizontally(css("html"))

  record_meeting(tab)
  open_part(tab, "Attendance")
  tab.set_printing(true)
  expect tab.is_visible("Attendance list") and not warns_of_unsaved(tab)
}

test "taking back the only unsaved change ends the warning, though the storage is still full" {
  set_time_limit(2m)

  tab = if each(true, false) { open_council(werk_nord()) } else { open_tab("/") }
  tab.click("Rules")
  tab.set_storage_full(true)
  tab.click("Stay on the list")
  expect tab.has_text(css("body"), "Your changes couldn't be saved on this device.")
  tab.click("Undo")
  expect not warns_of_unsaved(tab)
  tab.click("Redo")
  expect warns_of_unsaved(tab)
}

const overtaken =
  "Another tab has saved since. A reload shows that version and drops this tab's changes."

fn is_overtaken(tab: BrowserTab) -> Bool { tab.has_text(css("main"), overtaken) }

// The first tab has an unsaved rule, and the second has then recorded the meeting.
fn open_overtaken() -> (BrowserTab, BrowserTab) {
  first = open_unsaved()
  first.set_storage_full(false)
  expect warns_of_unsaved(first) and not is_overtaken(first)
  second = open_tab("/")
  record_meeting(second)
  (first, second)
}

test "a tab with unsaved changes doesn't save over another's, and says what a reload does" {
  set_time_limit(3m)

  (first, second) = open_overtaken()
  for control in ["Undo", "Redo", "Leave the seat empty"] {
    if not first.is_disabled(control) { first.click(control) }
    second.reload()
    expect is_held(second) and not warns_of_unsaved(second)
    expect warns_of_unsaved(first) and is_overtaken(first)
  }

  first.reload()
  expect first.is_checked("Look on the other lists") and first.is_checked("Borrow by the votes")
  expect is_held(first) and not warns_of_unsaved(first)
}

test "a tab can save again once the other has taken back its work" {
  set_time_limit(3m)

  (first, second) = open_overtaken()
  expect is_overtaken(first)
  second.click("Undo")
  expect warns_of_unsaved(first) and not is_overtaken(first)
  first.click("Leave the seat empty")
  expect not warns_of_unsaved(first)
  second.reload()
  second.click("Rules")
  expect second.is_checked("Stay on the list") and second.is_checked("Leave the seat empty")
}

test "an overtaken tab can record a meeting and delete it, and saves none of that" {
  set_time_limit(3m)

  (first, second) = open_overtaken()
  go_to_todays_meeting(first)
  first.click("Record as held")
  answer(first, "Axel", "Didn't come")
  first.click("Save")
  expect figures(first).starts_with("4 of 5 present")
  for control in ["Withdraw the record", "Withdraw", "Edit meeting", "Delete meeting", "Delete"] {
    first.click(control)
  }

  expect first.is_visible("No meeting is planned.") and first.count(css(".meeting")) == 0
  expect first.is_disabled("Undo") and is_overtaken(first)
  second.reload()
  expect is_held(second) and figures(second).starts_with("5 of 5 present")
}

test "an overtaken tab follows the other again once it has made the same changes" {
  set_time_limit(2m)

  first = open_unsaved()
  first.set_storage_full(false)
  second = open_tab("/rules")
  second.click("Leave the seat empty")
  first.click("Leave the seat empty")
  expect is_overtaken(first)
  first.click("Look on the other lists")
  expect not warns_of_unsaved(first) and first.is_disabled("Undo")
  second.click("Borrow in a fixed order")
  expect first.is_checked("Borrow in a fixed order") and not warns_of_unsaved(first)
}

test "an overtaken tab follows the other again once it has changed its own change back" {
  set_time_limit(2m)

  // The page has to have written the first save itself, since the slot compares their texts.
  first = open_council(werk_nord())
  for control in ["Rules", "Leave the seat empty"] { first.click(control) }
  first.set_storage_full(true)
  first.click("Stay on the list")
  first.set_storage_full(false)
  record_meeting(open_tab("/"))
  expect is_overtaken(first)
  first.click("Look on the other lists")
  expect not warns_of_unsaved(first) and first.is_disabled("Undo") and is_held(first)
}

test "replacing the council asks about the other tab's work, and Undo brings that back" {
  set_time_limit(3m)

  (first, second) = open_overtaken()
  backup = download(first, "Download a backup with these changes")
  restore_from(first, backup)
  expect first.has_text(css("dialog[open]"), "including what another tab has saved")
  first.click("Cancel")
  expect is_overtaken(first) and is_held(second)

  restore_from(first, backup)
  first.click("Replace")
  expect not warns_of_unsaved(first) and not is_held(second)
  first.click("Undo")
  expect is_held(second) and first.is_disabled("Undo")
}

test "a council that the tab hasn't heard of isn't replaced without asking" {
  tab = open_tab("/rules")
  store_council(tab, werk_nord(), is_heard: false)
  restore_from(tab, json.encode(werk_nord(is_invited: false)))
  expect tab.is_visible("Replace Werk Nord?")
}

test "discarding a damaged save doesn't save over another tab's work" {
  set_time_limit(3m)

  (first, second) = open_overtaken()
  first.store(:unsent, "council.unread", "damaged")
  first.click("Discard it")
  first.click("Discard")
  second.reload()
  expect is_held(second) and is_overtaken(first) and not first.is_visible("Discard it")
}

test "the warning goes if another tab saves the same change" {
  first = open_unsaved()
  first.set_storage_full(false)
  open_tab("/rules").click("Stay on the list")
  expect not warns_of_unsaved(first)
  first.click("Leave the seat empty")
  first.reload()
  expect first.is_checked("Stay on the list") and first.is_checked("Leave the seat empty")
}

test "unsaved changes can still be saved once the save has been removed or damaged" {
  tab = open_unsaved()
  text: Text? = each(none, some("damaged"))
  store_text(tab, text)
  tab.set_storage_full(false)
  expect warns_of_unsaved(tab) and not is_overtaken(tab)
  tab.click("Leave the seat empty")
  tab.reload()
  expect tab.is_checked("Stay on the list") and tab.is_checked("Leave the seat empty")
  expect tab.is_visible("Discard it") == (text is not none)
}
