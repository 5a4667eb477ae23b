import test_tabs { css, open_tab, wait }
import ./steps { open_next_meeting, substitutes }

with test_tabs

test "a new meeting gets the substitutes for its day, and outlasts a reload" {
  tab = open_tab("/")
  tab.click("Plan a meeting")
  tab.type("Title", "Special meeting")
  tab.type("Date", "2027-03-15")
  tab.click("Save")
  tab.reload()
  expect tab.texts(css("h1")) == ["Special meeting"]
  expect substitutes(tab) == ["Aylin Demir for Sabine Vogt"]
}

test "a half-filled meeting is refused, and canceling it saves nothing" {
  tab = open_tab("/")
  tab.click("Plan a meeting")
  tab.type(each("Title", "Date", "Time"), "")
  tab.click("Save")
  expect tab.is_visible("A meeting needs a title, a date and a time.")
  tab.click("Cancel")
  expect tab.count(css(".meeting")) == 3 and tab.is_disabled("Undo")
}

test "a deleted meeting comes back with Undo, and goes again with Redo" {
  tab = open_next_meeting()
  tab.click("Edit meeting")
  tab.click("Delete meeting")
  tab.click("Delete")
  expect tab.count(css(".meeting")) == 2
  tab.click("Undo")
  expect tab.count(css(".meeting")) == 3
  tab.click("Redo")
  expect tab.count(css(".meeting")) == 2
}

test "a meeting can be recorded once its day has come, and withdrawing that asks first" {
  tab = open_next_meeting()
  tab.click("Edit meeting")
  tab.type("Date", "2027-03-02")
  tab.click("Save")
  tab.click("Record as held")
  expect tab.is_visible("A meeting can't be recorded before its day.")
  wait(24h)
  tab.click("Record as held")
  tab.click("Save")
  tab.click("Withdraw the record")
  tab.click("Cancel")
  expect not tab.is_visible("Edit meeting")
  tab.click("Withdraw the record")
  tab.click("Withdraw")
  expect tab.is_visible("Edit meeting")
}

test "a past meeting asks to be recorded" {
  tab = open_next_meeting()
  tab.click("Edit meeting")
  tab.type("Date", "2027-02-25")
  tab.click("Save")
  tab.click("Meetings")
  expect tab.texts(css(".meeting .badge")) == ["Not recorded yet", "9 letters to send"]
}

test "Undo can't take back what another tab has done since" {
  tab = open_next_meeting()
  tab.click("Edit meeting")
  tab.type("Date", "2027-03-01")
  tab.click("Save")
  expect not tab.is_disabled("Undo")
  other = open_next_meeting()
  other.click("Record as held")
  other.click("Save")
  expect tab.is_visible("Withdraw the record") and tab.is_disabled("Undo")
}
