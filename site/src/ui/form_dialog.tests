// What every form does when another tab saves while it's open.
import test_tabs { BrowserTab, css, open_tab }
import ./saves { open_other_browser, store_text, stored_text }

with test_tabs

test "a form that was left open doesn't undo a resignation from another tab" {
  tab = open_tab("/lists")
  tab.click("Edit Petra Lindner")
  other = open_tab("/lists")
  other.click("Edit Petra Lindner")
  other.type("Leaving", "Resigned")
  other.click("Save")

  tab.type("Email (optional)", "petra@example.org")
  tab.press("enter")
  expect other.texts(css(".candidate .about"))[0]
    == "Petra Lindner Woman · Resigned, last day Mar 1, 2027"
}

// Each form that edits something, with one of its fields and two entries for that.
table Form | address: Str  | opener: Str                          | field: Str           | theirs: Str     | ours: Str {
  person   | "/lists"      | "Edit Petra Lindner"                 | "Email (optional)"   | "a@example.org" | "b@example.org"
  list     | "/lists"      | "Edit the list Außendienst"          | "Votes for the list" | "42"            | "43"
  absence  | "/absences"   | "Edit Sabine Vogt, from Mar 8, 2027" | "Last day"           | "2027-03-09"    | "2027-03-10"
  meeting  | "/meetings/4" | "Edit meeting"                       | "Place"              | "Canteen"       | "Foundry"
  item     | "/meetings/4" | "Edit Transfer of Piotr Nowak"       | "Title"              | "Dismissal"     | "Training"
}

fn Form.open(self) -> BrowserTab {
  tab = open_tab(@address)
  tab.click(@opener)
  tab
}

fn Form.save(self, tab: BrowserTab, entry: Str) {
  tab.type(@field, entry)
  tab.click("Save")
}

const changed_elsewhere = "Another tab has changed this. Cancel, and open it again."

test "no form saves over what another tab has saved since it opened" {
  set_time_limit(3m)

  form = each(Form.all)
  tab = form.open()
  form.save(form.open(), form.theirs)
  before = stored_text(tab)
  form.save(tab, form.ours)
  expect stored_text(tab) == before and tab.is_visible(changed_elsewhere)
}

test "a form still saves after another tab has changed something else" {
  set_time_limit(3m)

  form = each(Form.all)
  tab = form.open()
  open_tab("/rules").click("Stay on the list")
  before = stored_text(tab)
  form.save(tab, form.ours)
  expect stored_text(tab) != before and tab.count(css("dialog[open]")) == 0
}

test "no form brings back what another tab has deleted" {
  set_time_limit(3m)

  (form, removal) = each((Form.absence, "Delete absence"), (Form.item, "Delete item"))
  tab = form.open()
  form.open().click(removal)
  before = stored_text(tab)
  form.save(tab, form.ours)
  expect stored_text(tab) == before and tab.is_visible(changed_elsewhere)
}

test "nor does a form save over a change that its tab hasn't heard of" {
  set_time_limit(3m)

  form = each(Form.all)
  (tab, elsewhere) = (form.open(), open_tab(form.address, browser: "office"))
  elsewhere.click(form.opener)
  form.save(elsewhere, form.theirs)
  store_text(tab, stored_text(elsewhere), is_heard: false)
  form.save(tab, form.ours)
  expect stored_text(tab) == stored_text(elsewhere) and tab.is_visible(changed_elsewhere)
}

test "a form saves at the second try if the save that it hadn't heard of changed something else" {
  (tab, elsewhere) = (Form.meeting.open(), open_other_browser())
  elsewhere.click("Stay on the list")
  store_text(tab, stored_text(elsewhere), is_heard: false)
  Form.meeting.save(tab, "Foundry")
  expect tab.is_visible("Another tab has just saved. Try again.")
  tab.click("Save")
  expect tab.has_text(css("main > header"), "Foundry")
  tab.click("Rules")
  expect tab.is_checked("Stay on the list")
}
