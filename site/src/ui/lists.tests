import test_tabs { BrowserTab, css, open_tab }
import ./steps { go_to_next_meeting, substitutes }

with test_tabs

fn candidates(tab: BrowserTab, list: Str) -> Text {
  tab.texts(css("[aria-label='{list}'] .candidate :is(strong, .badge)")).join(", ")
}

test "each candidate is shown as what they are today" {
  tab = open_tab("/lists")
  expect tab.texts(css("article hgroup p"))
    == ["148 votes · 5 seats", "101 votes · 3 seats", "41 votes · 1 seat"]
  expect tab.texts(css(".candidate .badge"))[3..11] == [
    "Member", "Has left", "Moved up", "Substitute 1", "Substitute 2", "Substitute 3",
    "Substitute 4", "Member",
  ]
  expect candidates(tab, "Außendienst") == "Michael Franke, Member, Jens Peters, Substitute 1"
}

test "a resignation changes the next meeting, but not a held one, even if it's backdated" {
  set_time_limit(2m)

  tab = open_tab("/lists")
  tab.click("Edit Murat Yilmaz")
  tab.type("Leaving", "Resigned")
  tab.type("Last day", each("2027-03-01", "2027-01-01"))
  tab.click("Save")
  go_to_next_meeting(tab)

  // Daniel Okafor moves up, but is at a training course that day.
  expect substitutes(tab).sorted() == [
    "Aylin Demir for Sabine Vogt",
    "Felix Brandt for Michael Franke",
    "Klaus Neumann for Daniel Okafor",
  ]
  tab.click("Meetings")
  tab.click("Regular meeting on Feb 11, 2027")
  tab.reload()
  expect tab.texts(css(".plate strong")).join(", ")
    == "Petra Lindner, Murat Yilmaz, Stefan Krüger, Sabine Vogt, Jörg Albrecht, Andreas Roth, Lena Hoffmann, Piotr Nowak, Michael Franke"
}

test "a new candidate keeps a list from being exhausted, and a refused one leaves no trace" {
  tab = open_tab("/lists")
  tab.click("Add a candidate to Außendienst")
  tab.type("Name", "Ole Stein")
  tab.click("Save")
  expect tab.is_visible("Choose a gender, since the minimum depends on it.")
  tab.type("Gender", "Man")
  tab.click("Won a seat at the election")
  tab.click("Save")
  expect tab.is_visible("That would be more elected members than the council has seats.")
  tab.click("Won a seat at the election")
  tab.click("Save")
  go_to_next_meeting(tab)
  expect substitutes(tab) == ["Aylin Demir for Sabine Vogt", "Ole Stein for Michael Franke"]
}

test "correcting a list's votes changes which list lends" {
  tab = open_tab("/lists")
  tab.click("Edit the list Offene Liste")
  tab.click("Delete list")
  expect tab.is_visible("A list can only be deleted once it has no candidates.")
  tab.type("Votes for the list", "98")
  tab.click("Save")
  go_to_next_meeting(tab)
  expect substitutes(tab) == ["Aylin Demir for Sabine Vogt", "Klaus Neumann for Michael Franke"]
}

test "moving a candidate up calls them sooner" {
  tab = open_tab("/lists")
  tab.focus("Move Monika Haas")
  for key in ["space", "up", "space"] { tab.press(key) }
  go_to_next_meeting(tab)
  expect substitutes(tab)[0] == "Monika Haas for Sabine Vogt"
}

test "deleting a candidate asks first" {
  tab = open_tab("/lists")
  tab.click("Edit Jens Peters")
  tab.click("Delete candidate")
  tab.press("escape")
  tab.click("Delete candidate")
  tab.click("Delete")
  expect candidates(tab, "Außendienst") == "Michael Franke, Member"
}
