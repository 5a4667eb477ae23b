// What becomes of a save that can't be read.
import random
import test_tabs { BrowserTab, becomes_true, css, open_tab, wait }
import ./old_backups { held_backup }
import ./saves { as_save, download, restore_from, store_text, stored_text }

with test_tabs

const cut_off = `{"council":{"name":"Werk Nord","roll":`

fn open_damaged(text: Str) -> BrowserTab {
  tab = open_tab("/rules")
  store_text(tab, text)
  tab.reload()
  tab
}

fn warns(tab: BrowserTab) -> Bool { tab.has_text(css("main"), "can't be read") }

fn damaged_text(tab: BrowserTab) -> Text { download(tab, "Download the damaged save") }

fn discard(tab: BrowserTab, answer: Str) {
  tab.click("Discard it")
  tab.click(answer)
}

test "a damaged save outlasts a change, a backup and a reload, and goes after a yes" {
  tab = open_damaged(cut_off)
  tab.click("Stay on the list")
  expect warns(tab)
  restore_from(tab, held_backup)
  tab.click("Replace")
  tab.reload()
  expect tab.value("Name of the workplace") == "Works"
  expect warns(tab) and damaged_text(tab) == cut_off
  restored = download(tab, "Download a backup")

  discard(tab, "Cancel")
  expect warns(tab) and damaged_text(tab) == cut_off
  discard(tab, "Discard")
  expect not warns(tab)
  tab.reload()
  expect not warns(tab) and download(tab, "Download a backup") == restored
  expect tab.stored_keys(:unsent) == ["council"]
}

type Step = change | undo | redo | restore | start_anew | reload | damage | decline | agree

// Few texts, so that the same one is often damaged twice.
const damaged_texts: List<Text> = [cut_off, "", "\u{feff}Müller\r\n ", `{"council":null}`]

fn take_step(tab: BrowserTab, step: Step, name: Str) {
  match step {
    :change => {
      tab.type("Name of the workplace", name)
      tab.press("enter")
    }
    :undo => if not tab.is_disabled("Undo") { tab.click("Undo") }
    :redo => if not tab.is_disabled("Redo") { tab.click("Redo") }
    :restore => restore_from(tab, held_backup)
    :start_anew => {
      tab.click("Start a new council")
      tab.type("Workplace", name)
      tab.type("Number of seats", "3")
      tab.click("Save")
    }
    :reload => tab.reload()
    :damage => store_text(tab, name)
    :decline => if warns(tab) { discard(tab, "Cancel") }
    :agree => if warns(tab) { discard(tab, "Discard") }
  }

  if tab.is_visible("Replace") { tab.click("Replace") }
  tab.click("Rules")
}

test "whatever two tabs do, each offers the newest damaged save until it's discarded" {
  set_time_limit(2m)

  var rng = random.new(each(0..8)), kept: Text? = cut_off
  tabs = [open_damaged(cut_off), open_tab("/rules")]
  for number in 0..25 {
    (tab, step) = (tabs[rng.below(2)], Step.all[rng.below(Step.all.size)])
    text = if step == :damage { damaged_texts[rng.below(4)] } else { "Works {number}" }
    shown = download(tab, "Download a backup")
    take_step(tab, step, text)
    if step == :damage { kept = text }
    if step == :agree { kept = none }
    if step is :decline | :agree { expect download(tab, "Download a backup") == shown }
    for other in tabs {
      expect warns(other) == (kept is not none)
      if kept is some(expected) { expect damaged_text(other) == expected }
    }
  }
}

test "a damaged save is reported, and can be discarded before anything has been changed" {
  tab = open_tab("/")
  store_text(tab, cut_off)
  if each(false, true) { tab.reload() }
  expect tab.has_text(css(".alert"), "What this browser had saved can't be read.")
  tab.click("Rules")
  discard(tab, "Discard")
  expect not warns(tab)
  tab.click("Stay on the list")
  tab.reload()
  expect not warns(tab) and tab.stored_keys(:unsent) == ["council"]
}

test "a tab that still shows the council keeps it when the damaged save is discarded" {
  tab = open_tab("/rules")
  restore_from(tab, held_backup)
  store_text(tab, cut_off)
  discard(tab, "Discard")
  tab.reload()
  expect not warns(tab) and tab.value("Name of the workplace") == "Works"
}

test "a yes discards nothing that was saved while the question was open" {
  tab = open_damaged(cut_off)
  tab.click("Discard it")
  is_damaged = each(true, false)
  newer = if is_damaged { "newer" } else { as_save(held_backup) }
  store_text(tab, newer, is_heard: each(true, false))
  tab.click("Discard")
  expect stored_text(tab) == newer
  if is_damaged { expect damaged_text(tab) == newer }
}

test "a save that was damaged without the tab hearing of it is kept too" {
  tab = open_tab("/rules")
  tab.click("Stay on the list")
  store_text(tab, cut_off, is_heard: false)
  tab.click(each("Undo", "Look on the other lists"))
  expect warns(tab) and damaged_text(tab) == cut_off
}

test "the newest of the texts that an earlier version hid is offered" {
  tab = open_tab("/rules")
  tab.store(:unsent, "council.unread", "text 1")
  for number in 2..=10 {
    tab.store(:unsent, "council.unread.{number}", "text {number}")
  }

  tab.reload()
  expect damaged_text(tab) == "text 10"
  discard(tab, "Discard")
  expect not warns(tab) and tab.stored_keys(:unsent).is_empty()
}

test "the warning is on every screen, fits a phone, and isn't printed" {
  set_time_limit(2m)

  tab = open_damaged(cut_off)
  tab.click("Stay on the list")
  tab.resize(360, 760)
  for address in ["/", "/absences", "/lists", "/rules", "/nowhere", "/meetings/4"] {
    tab.visit(address)
    expect warns(tab) and tab.is_visible("Discard it")
    expect not tab.overflows_horizontally(css("html"))
  }

  tab.set_printing(true)
  expect not warns(tab) and not tab.is_visible("Discard it")
}

// A browser has room for about 5 MB, so the larger text can't be copied at all, and the smaller
// leaves none for the backup.
test "a damaged save that leaves no room for the council doesn't stop the work" {
  set_time_limit(2m)

  large = "\u{feff}" + "x".repeat(each(2_400_000, 5_000_000))
  tab = open_damaged(large)
  other_tab = open_tab("/")
  tab.click("Stay on the list")
  expect becomes_true(5s, () => stored_text(tab) != large)
  tab.click("Undo")
  long_name = "Works".repeat(600_000)
  restore_from(tab, held_backup.replace(`"Works"`, "\"{long_name}\""))
  tab.click("Replace")
  expect becomes_true(5s, () => tab.stored_keys(:unsent) == ["council"])
  expect not tab.has_text(css("body"), "couldn't be saved")

  tab.reload()
  expect tab.value("Name of the workplace") == long_name
  for shown in [tab, other_tab] {
    expect becomes_true(5s, () => warns(shown)) and damaged_text(shown) == large
  }

  discard(tab, "Discard")
  expect becomes_true(5s, () => not warns(other_tab))
  tab.reload()
  wait(5s)
  expect not warns(tab) and tab.value("Name of the workplace") == long_name
}

test "a damaged save stays where it is if nothing more can be stored" {
  tab = open_damaged(cut_off)
  tab.set_storage_full(true)
  tab.click("Stay on the list")
  wait(5s)
  expect tab.has_text(css("body"), "couldn't be saved")
  tab.reload()
  expect warns(tab) and damaged_text(tab) == cut_off
}
