// A substitute who came, and was sent away.
import test_tabs { css }
import ../model/fixtures { werk_nord }
import ./steps { answer, choose_item, open_council, rows, signers, stints, totals }

with test_tabs

const not_needed = "Came, but wasn't needed"

test "a substitute can make way for a member who came after all, and isn't denied to have come" {
  set_time_limit(2m)

  tab = open_council(werk_nord())
  tab.click("Record as held")
  answer(tab, "Anton", "Came after all")
  tab.click("Save")
  expect tab.has_text(css("[role=alert]"), "can't both have the seat")
  answer(tab, "Arne", not_needed)
  tab.click("Save")

  expect tab.texts(css(".plate"))[2] == "Anton Came after all Arne: {not_needed}"
  expect totals(tab) == List.filled(3, Text("5 of 5 present"))
  expect rows(tab).has("Arne | Substitute | {not_needed}") and not signers(tab).has("Arne")
  tab.click("Deutsch")
  expect rows(tab).has("Arne | Ersatzmitglied | Erschienen, nicht benötigt")
  expect signers(tab) == ["Anna", "Axel", "Anton", "Bert", "Berta", "Bea"]
  expect stints(tab) == ["Bea", "for Berta in item 2"]
}

// All that can become of a substitute who was called, and the words that are true of each.
table Fate    | english: Str              | german: Str {
  sat         | "Present"                 | "Anwesend"
  stayed_away | "Didn't come"             | "Nicht erschienen"
  called_off  | "Excused too late"        | "Zu spät entschuldigt"
  never_heard | "Not reached in time"     | "Nicht rechtzeitig erreicht"
  sent_away   | "Came, but wasn't needed" | "Erschienen, nicht benötigt"
}

test "whatever became of a substitute can be recorded, and they only count if they sat" {
  set_time_limit(4m)

  (name, member) = each(("Arne", "Anton"), ("Bea", "Berta"))
  fate = each(Fate.all)
  has_sat = fate == :sat
  tab = open_council(werk_nord())
  tab.click("Record as held")
  expect tab.texts(css("[aria-label='Answer for {name}'] option"))
    == Fate.all.map(it => Text(it.english))
  answer(tab, name, fate.english)
  tab.click("Save")

  choose_item(tab, "2. Topic 2")
  expect tab.texts(css(".chair:has(.vacant) .plate")).has("{name} for {member} {fate.english}")
    != has_sat
  expect totals(tab)[1] == if has_sat { "5 of 5 present" } else { "4 of 5 present" }
  expect rows(tab).has("{name} | Substitute | {fate.english}") != has_sat
  expect signers(tab).has(name) == has_sat
  tab.click("Deutsch")
  expect rows(tab).has("{name} | Ersatzmitglied | {fate.german}") != has_sat
  expect stints(tab).has(name) == has_sat
}
