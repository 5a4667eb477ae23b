// A substitute who came, and was sent away.
import test_tabs { becomes_true, css, open_tab }
import ../model/fixtures { february, resign, werk_nord }
import ./old_backups { roll_call_backup }
import ./saves { as_save, backup_of, carry_backup, open_other_browser, restore_from, store_text }
import ./steps {
  answer, attendance_rows, choose_item, correct, corrections, open_council, signers, stints, totals,
}

with test_tabs

const not_needed = "Came, but wasn't needed"

test "a substitute can make way for a member who came after all, and isn't denied to have come" {
  set_time_limit(2m)

  tab = open_council(werk_nord())
  tab.click("Record as held")
  answer(tab, "Anton", "Came after all")
  tab.click("Save")
  expect tab.has_text(css("[role=alert]"), "can't both have the seat")
  answer(tab, "Arne", not_needed)
  tab.click("Save")

  expect tab.texts(css(".plate"))[2] == "Anton Came after all Arne: {not_needed}"
  expect totals(tab) == List.filled(3, Text("5 of 5 present"))
  expect attendance_rows(tab).has("Arne | Substitute | {not_needed}")
    and not signers(tab).has("Arne")
  tab.click("Deutsch")
  expect attendance_rows(tab).has("Arne | Ersatzmitglied | Erschienen, nicht benötigt")
  expect signers(tab) == ["Anna", "Axel", "Anton", "Bert", "Berta", "Bea"]
  expect stints(tab) == ["Bea", "for Berta in item 2"]
}

// All that can become of a substitute who was called, and the words that are true of each.
table Fate    | english: Str              | german: Str {
  sat         | "Present"                 | "Anwesend"
  stayed_away | "Didn't come"             | "Nicht erschienen"
  called_off  | "Excused too late"        | "Zu spät entschuldigt"
  never_heard | "Not reached in time"     | "Nicht rechtzeitig erreicht"
  sent_away   | "Came, but wasn't needed" | "Erschienen, nicht benötigt"
}

test "whatever became of a substitute can be recorded, and they only count if they sat" {
  set_time_limit(4m)

  (name, member) = each(("Arne", "Anton"), ("Bea", "Berta"))
  fate = each(Fate.all)
  has_sat = fate == :sat
  tab = open_council(werk_nord())
  tab.click("Record as held")
  expect tab.texts(css("[aria-label='Answer for {name}'] option"))
    == Fate.all.map(it => Text(it.english))
  answer(tab, name, fate.english)
  tab.click("Save")

  choose_item(tab, "2. Topic 2")
  expect tab.texts(css(".chair:has(.vacant) .plate")).has("{name} for {member} {fate.english}")
    != has_sat
  expect totals(tab)[1] == if has_sat { "5 of 5 present" } else { "4 of 5 present" }
  expect attendance_rows(tab).has("{name} | Substitute | {fate.english}") != has_sat
  expect signers(tab).has(name) == has_sat
  tab.click("Deutsch")
  expect attendance_rows(tab).has("{name} | Ersatzmitglied | {fate.german}") != has_sat
  expect stints(tab).has(name) == has_sat
}

test "the answer is offered for substitutes, and not for someone who has moved up" {
  var council = werk_nord()
  has_moved_up = each(false, true)
  if has_moved_up { resign(edit council.roll, "Anton", february(10)) }
  tab = open_council(council)
  tab.click("Record as held")
  expect tab.texts(css(".attendee:has(option[value=not_needed]) strong"))
    == if has_moved_up { ["Bea"] } else { ["Arne", "Bea"] }
}

test "a correction gives the answer in an older record and takes it back, and a backup keeps it" {
  set_time_limit(4m)

  tab = open_tab("/meetings/1")
  store_text(tab, as_save(roll_call_backup))
  correct(tab, "Arne", not_needed)
  tab.reload()
  expect tab.texts(css(".call h4, .call strong")) == ["Anton", "Arne"]
  given: List<Text> = ["Mar 1, 2027", "Arne: from “Didn't come” to “{not_needed}”"]
  all_four = List.filled(3, Text("4 of 5 present"))
  expect corrections(tab) == given and totals(tab) == all_four

  // Arne's id is 5, and Axel's is 3.
  tampered = backup_of(tab).replace(`[5,{"reply":"not_needed"`, `[3,{"reply":"not_needed"`)
  elsewhere = open_other_browser()
  restore_from(elsewhere, tampered)
  expect becomes_true(5s, () => elsewhere.has_text(css("body"), "That file isn't a backup"))
  carry_backup(tab, elsewhere)
  expect corrections(elsewhere) == given and totals(elsewhere) == all_four

  correct(elsewhere, "Arne", "Present")
  expect corrections(elsewhere) == given + ["Mar 1, 2027", "Arne: from “{not_needed}” to “Present”"]
  expect totals(elsewhere) == List.filled(3, Text("5 of 5 present"))
}
