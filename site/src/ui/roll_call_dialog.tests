import test_tabs { BrowserTab, css, open_tab }
import ../model/council { Council }
import ../model/fixtures { add_meeting, fall_ill, march, thinly_attended, werk_nord }
import ./saves { stored_council, stored_text }
import ./steps { answer, attendance_rows, figures, open_council, open_part, substitutes, totals }

with test_tabs

const invited: List<Text> = ["Anna", "Axel", "Arne", "Bert", "Berta", "Bea"]

fn open_roll_call(council: Council) -> BrowserTab {
  tab = open_council(council)
  tab.click("Record as held")
  tab
}

fn tally(tab: BrowserTab) -> List<Text> { tab.texts(css(".tally .count")) }

test "the roll call has everyone who is due an invitation as present, and canceling saves nothing" {
  tab = open_roll_call(werk_nord())
  before = stored_text(tab)
  expect tab.texts(css(".who strong")) == invited + ["Anton"]
  expect invited.all(name => tab.value("Answer for {name}") == "present")
  answer(tab, "Axel", "Didn't come")
  tab.click("Cancel")
  expect stored_text(tab) == before and tab.is_visible("Edit meeting")

  tab.click("Record as held")
  tab.click("Save")
  expect totals(tab) == ["5 of 5 present", "5 of 5 present", "5 of 5 present"]
}

test "the counts follow the answers as they're given, and are the ones that are saved" {
  tab = open_roll_call(werk_nord())
  answer(tab, "Axel", "Didn't come")
  expect tally(tab)[2] == "Item 3: 4 of 5 present Quorum"
  for box in [
    "Anna missed item 3", "Anna missed item 1", "Anna missed item 2", "Anna missed item 1",
  ] {
    tab.click(box)
  }

  tab.click("Bert missed item 3")
  expect tally(tab) == [
    "Item 1: 4 of 5 present Quorum",
    "Item 2: 3 of 5 present Quorum",
    "Item 3: 2 of 5 present No quorum",
  ]
  tab.click("Save")
  expect stored_council(tab) == thinly_attended()
}

test "a substitute whom nobody invited is flagged, and needs an answer" {
  var council = werk_nord()
  fall_ill(edit council, "Bert", march(1))
  tab = open_roll_call(council)
  expect tab.texts(css(".who:has(.badge)")) == ["Bodo Substitute No invitation was sent"]
  expect tab.value("Answer for Bodo") == "" and tally(tab)[0] == "Item 1: 4 of 5 present Quorum"
  tab.click("Save")
  expect tab.is_visible("Choose an answer for everyone.")

  answer(tab, "Bodo", "Not reached in time")
  expect not tab.is_visible("Choose an answer for everyone.")
  tab.click("Save")
  expect substitutes(tab) == ["Arne for Anton", "Bodo for Bert Not reached in time"]
  expect tab.texts(css(".call h4, .call strong")) == ["Anton", "Arne", "Bert", "Bodo"]
  expect totals(tab) == ["4 of 5 present", "4 of 5 present", "4 of 5 present"]
  expect attendance_rows(tab).has("Bert | Member, excused | –")
  expect attendance_rows(tab).has("Bodo | Substitute | Not reached in time")
}

test "nobody is flagged if no invitation was marked as sent" {
  var council = werk_nord(is_invited: false)
  fall_ill(edit council, "Bert", march(1))
  tab = open_roll_call(council)
  expect tab.count(css(".who .badge")) == 0 and tab.value("Answer for Bodo") == "present"
}

test "a member who was excused too late gets no substitute, even once the illness is entered" {
  tab = open_roll_call(werk_nord())
  expect tab.texts(css("[aria-label='Answer for Bert'] option"))
    == ["Present", "Didn't come", "Excused too late"]
  answer(tab, "Bert", "Excused too late")
  tab.click("Save")
  tab.click("Absences")
  tab.click("Add an absence")
  tab.type("Who", "Bert")
  tab.type("Why", "Illness")
  tab.click("Save")
  tab.visit("/meetings/1")
  expect substitutes(tab) == ["Arne for Anton"]
  expect totals(tab) == ["4 of 5 present", "4 of 5 present", "4 of 5 present"]
  expect attendance_rows(tab).has("Bert | Member | Excused too late")
}

test "people can only miss their own items, and missing them all is not having come" {
  tab = open_roll_call(werk_nord())
  expect tab.texts(css(".missed"))[4..] == ["Missed item 1 item 3", "Missed item 2"]
  tab.click("Bea missed item 2")
  expect tab.is_visible("That counts as “Didn't come”.")
  tab.click("Save")
  expect totals(tab) == ["5 of 5 present", "4 of 5 present", "5 of 5 present"]
  expect attendance_rows(tab).has("Bea | Substitute | Didn't come")
  expect attendance_rows(tab).has("Berta | Member | All but item 2")
}

test "a roll call at which nobody is present isn't saved" {
  tab = open_roll_call(werk_nord())
  before = stored_text(tab)
  for name in invited { answer(tab, name, "Didn't come") }
  tab.click("Save")
  expect tab.is_visible("At least one person has to be present.") and stored_text(tab) == before
}

test "a meeting with no agenda is counted as a whole" {
  var council = werk_nord()
  id = add_meeting(edit council, march(1), [])
  tab = open_council(council)
  tab.visit("/meetings/{id}")
  tab.click("Record as held")
  answer(tab, "Anna", "Didn't come")
  expect tally(tab) == ["The meeting: 4 of 5 present Quorum"] and tab.count(css(".missed")) == 0
  tab.click("Save")
  expect figures(tab).starts_with("4 of 5 present")
}

test "a roll call isn't saved once another tab has changed who sits" {
  tab = open_roll_call(werk_nord(is_invited: false))
  other = open_tab("/meetings/1")
  other.click("Excuse Bert")
  other.click("Is absent that day…")
  other.click("Save")
  before = stored_text(tab)
  tab.click("Save")
  expect stored_text(tab) == before
  expect tab.is_visible("Another tab has changed this. Cancel, and open it again.")
}

test "on a phone the roll call fits, and its counts stay in view" {
  set_time_limit(2m)

  var council = werk_nord()
  fall_ill(edit council, "Bert", march(1))
  tab = open_roll_call(council)
  tab.resize(360, 500)
  counts = tab.bounding_box(css(".tally"))
  expect counts.y >= 0.0 and counts.y + counts.height <= 500.0
  expect not tab.overflows_horizontally(css("dialog[open]"))
}
