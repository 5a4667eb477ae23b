// A substitute who came, and was sent away.
import test_tabs { css }
import ../model/fixtures { werk_nord }
import ./steps { answer, open_council, rows, signers, stints, totals }

with test_tabs

const not_needed = "Came, but wasn't needed"

test "a substitute can make way for a member who came after all, and isn't denied to have come" {
  set_time_limit(2m)

  tab = open_council(werk_nord())
  tab.click("Record as held")
  answer(tab, "Anton", "Came after all")
  tab.click("Save")
  expect tab.has_text(css("[role=alert]"), "can't both have the seat")
  answer(tab, "Arne", not_needed)
  tab.click("Save")

  expect tab.texts(css(".plate"))[2] == "Anton Came after all Arne: {not_needed}"
  expect totals(tab) == List.filled(3, Text("5 of 5 present"))
  expect rows(tab).has("Arne | Substitute | {not_needed}") and not signers(tab).has("Arne")
  tab.click("Deutsch")
  expect rows(tab).has("Arne | Ersatzmitglied | Erschienen, nicht benötigt")
  expect signers(tab) == ["Anna", "Axel", "Anton", "Bert", "Berta", "Bea"]
  expect stints(tab) == ["Bea", "for Berta in item 2"]
}
