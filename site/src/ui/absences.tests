import test_tabs { css, open_tab }
import ./steps { go_to_next_meeting, substitutes }

with test_tabs

test "a substitute's absence calls the next in line" {
  tab = open_tab("/absences")
  tab.click("Add an absence")
  tab.type("Who", "Aylin Demir")
  tab.type("Why", "Illness")
  tab.type("Last day", "2027-03-11")
  tab.click("Save")
  go_to_next_meeting(tab)
  expect substitutes(tab) == ["Monika Haas for Sabine Vogt", "Felix Brandt for Michael Franke"]
  expect tab.texts(css(".skip")).has("Passed over: Aylin Demir Illness, Mar 1 to Mar 11, 2027")
}

test "an absence needs a person, and can't end before it starts" {
  tab = open_tab("/absences")
  tab.click("Add an absence")
  tab.click("Save")
  expect tab.is_visible("Say who is absent, and their first and last day.")
  tab.type("Who", "Uwe Seidel")
  tab.type("Last day", "2027-02-28")
  tab.click("Save")
  expect tab.is_visible("The last day can't be before the first.")
}

test "shortening or deleting an absence gives the member their seat back" {
  tab = open_tab("/absences")
  tab.click("Sabine Vogt: Holiday, Mar 8 to Mar 19, 2027")
  tab.type("Last day", "2027-03-10")
  tab.click("Save")
  tab.click("Edit Michael Franke, from Mar 10, 2027")
  tab.click("Delete absence")
  go_to_next_meeting(tab)
  expect substitutes(tab).is_empty() and tab.count(css(".chair")) == 9
}

test "the table has the latest first, and counts the planned meetings in each" {
  tab = open_tab("/absences")
  expect tab.texts(css("tbody tr > :nth-child(1), tbody tr > :nth-child(5)")).join(" ")
    == "Andreas Roth 1 Michael Franke 1 Daniel Okafor 1 Sabine Vogt 1 Jens Peters 2 Katrin Schubert 0"
}

test "the timeline draws each bar over its own days, cut off at the edges" {
  tab = open_tab("/absences")
  expect tab.texts(css(".meets")) == ["11", "25"]
  expect tab.texts(css(".weekend"))[..2] == ["6", "7"]

  // The holiday starts after 7 of the 42 days, and lasts for 12.
  holiday = "Sabine Vogt: Holiday, Mar 8 to Mar 19, 2027"
  leave = "Jens Peters: Parental leave, Feb 22 to Apr 23, 2027"
  expect tab.attribute(holiday, "style") == "left: 16.67%; width: 28.57%;"
  expect tab.attribute(leave, "style") == "left: 0%; width: 100%;"
  tab.click("Later weeks")
  expect tab.texts(css(".lane .name")) == ["Jens Peters"]
  expect tab.attribute(leave, "style") == "left: 0%; width: 61.9%;"
}

test "an absence isn't saved for someone whom another tab has deleted meanwhile" {
  tab = open_tab("/absences")
  tab.click("Add an absence")
  tab.type("Who", "Uwe Seidel")
  other = open_tab("/lists")
  other.click("Edit Uwe Seidel")
  other.click("Delete candidate")
  other.click("Delete")
  tab.click("Save")
  expect tab.is_visible("This is no longer on the roll.")
}
