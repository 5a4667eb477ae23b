// An excused member who came after all, in the roll call and on each screen of a held meeting.
import json
import test_tabs { BrowserTab, becomes_true, css, open_tab }
import ../model/council { Council }
import ../model/fixtures {
  add_bare_meeting, add_meeting, answers_of, fall_ill, february, id_of, involve, march, resign,
  roll_of, todays_meeting, werk_nord,
}
import ../model/occasion { Absence }
import ../model/roll_call { Reply }
import ./old_backups { roll_call_backup }
import ./saves { as_save, carry_backup, open_other_browser, store_text, stored_council }
import ./steps {
  answer, attendance_rows, choose_item, correct, corrections, figures, open_council, open_part,
  signers, stints, substitutes, totals,
}

with test_tabs

const all_five: List<Text> = ["5 of 5 present", "5 of 5 present", "5 of 5 present"]
const all_four: List<Text> = ["4 of 5 present", "4 of 5 present", "4 of 5 present"]

fn open_held(
  take council: Council,
  replies: [(Str, Reply)],
  missed: [(Str, List<Size>)] = [],
) -> BrowserTab {
  answers = answers_of(council.roll, replies, missed)
  council.hold(todays_meeting, march(1), answers: answers)
  open_council(council)
}

// Each item's count in the open roll call, without its verdict.
fn counts_so_far(tab: BrowserTab) -> List<Text> {
  tab.texts(css(".tally .count > :first-child")).map(line => line.cut_text(": ").1 else line)
}

fn plates(tab: BrowserTab) -> List<Text> { tab.texts(css(".plate")) }

test "a member who came after all counts for the items that they attended" {
  set_time_limit(2m)

  absent = ["Arne", "Axel", "Bert"].map(name => (name, Reply.did_not_come))
  tab = open_held(werk_nord(), absent + [("Anton", :came_after_all)], [("Anton", [3])])
  choose_item(tab, "3. Topic 3")
  expect tab.texts(css(".chair:has(.vacant) .plate"))
    == ["Axel Didn't come", "Anton Came after all Missed this item", "Bert Didn't come"]
  expect totals(tab) == ["3 of 5 present", "3 of 5 present", "2 of 5 present, no quorum"]
  expect attendance_rows(tab).has("Anton | Member, came after all | All but item 3")
  expect signers(tab) == ["Anna", "Anton", "Berta", "Bea"]
  tab.click("Deutsch")
  expect attendance_rows(tab).has("Anton | Mitglied, doch erschienen | Alle außer TOP 3")
}

test "a member who came after all counts toward the minimum, and changes no reason" {
  set_time_limit(2m)

  var council = werk_nord(is_invited: false)
  council.save_absence(Absence { ..council.absences[0], person: id_of(council.roll, "Anna") })
  has_come = each(false, true)
  anna = if has_come { Reply.came_after_all } else { Reply.excused }
  tab = open_held(council, [("Alma", :not_reached), ("Anna", anna)])
  for number in 1..=3 {
    choose_item(tab, "{number}. Topic {number}")
    expect figures(tab)
      == if has_come {
        "5 of 5 present, Quorum of 3 met, 2 women present, Minimum of 2 met"
      } else {
        "4 of 5 present, Quorum of 3 met, 1 woman present, Minimum of 2 not met"
      }
  }

  expect tab.count(css(".agenda .warning")) == if has_come { 0 } else { 3 }
  expect tab.texts(css(".skip"))
    == ["Passed over: Arne The seat is needed for the minimum of 2 for women"]
}

test "a member who came after all fills a seat that was empty" {
  set_time_limit(2m)

  var council = Council("Works", roll_of([(100, "Anna* Axel* Anton*")]))
  for name in ["Axel", "Anton"] { fall_ill(edit council, name, march(1)) }
  _ = add_meeting(edit council, march(1), [])
  tab = open_held(council, [("Axel", :came_after_all)])
  expect figures(tab) == "2 of 3 present, Quorum of 2 met"
  expect plates(tab) == ["Anna", "Axel Came after all", "Nobody for Anton"]
  open_part(tab, "Attendance")
  expect attendance_rows(tab)[1..]
    == ["Axel | Member, came after all | The whole meeting", "Anton | Member, excused | –"]
  expect not tab.has_text(css("body"), "Illness")
  tab.click("Deutsch")
  expect attendance_rows(tab)[1..] == [
    "Axel | Mitglied, doch erschienen | Die ganze Sitzung",
    "Anton | Mitglied, entschuldigt | –",
  ]
  expect not tab.has_text(css("body"), "Illness") and not tab.has_text(css("body"), "Krank")
  tab.click("Meetings")
  expect tab.texts(css(".about small, .about .badge")) == ["No substitutes"]
}

test "a substitute has the seat until the member comes, and the meeting counts it once" {
  set_time_limit(2m)

  tab = open_held(werk_nord(), [("Anton", :came_after_all)], [("Anton", [1]), ("Arne", [2, 3])])
  expect figures(tab).starts_with("5 of 5 present") and plates(tab)[2] == "Anton Came after all"
  choose_item(tab, "1. Topic 1")
  expect plates(tab)[2] == "Arne for Anton"
  choose_item(tab, "2. Topic 2")
  expect plates(tab)[2] == "Anton Came after all"
  expect totals(tab) == all_five
  expect signers(tab) == ["Anna", "Axel", "Anton", "Bert", "Berta", "Arne", "Bea"]
  expect stints(tab) == ["Arne", "for Anton in item 1", "Bea", "for Berta in item 2"]
}

test "a member who came after all doesn't count for an item that concerns them" {
  set_time_limit(2m)

  var council = werk_nord()
  involve(edit council, "Anton", 1)
  tab = open_held(council, [("Anton", :came_after_all), ("Arne", :did_not_come)])
  choose_item(tab, "1. Topic 1")
  expect substitutes(tab) == ["Arne for Anton Didn't come"]
  expect totals(tab) == ["4 of 5 present", "5 of 5 present", "5 of 5 present"]
  expect attendance_rows(tab).has("Anton | Member, came after all | All but item 1")
}

test "the roll call has an excused member, whose coming changes no absence or other meeting" {
  set_time_limit(3m)

  var council = werk_nord()
  council.save_absence(Absence { ..council.absences[0], to: march(14) })
  next_week = add_meeting(edit council, march(8), [])
  tab = open_council(council)
  tab.click("Record as held")
  expect tab.texts(css(".who strong")) == ["Anna", "Axel", "Arne", "Bert", "Berta", "Bea", "Anton"]
  expect tab.texts(css("[aria-label='Answer for Anton'] option")) == ["Excused", "Came after all"]
  expect tab.value("Answer for Anton") == "excused" and tab.count(css(".who .badge")) == 0
  answer(tab, "Arne", "Didn't come")
  expect counts_so_far(tab) == all_four
  answer(tab, "Anton", "Came after all")
  expect counts_so_far(tab) == all_five
  tab.click("Save")

  expect figures(tab).starts_with("5 of 5 present")
  expect plates(tab) == ["Anna", "Axel", "Anton Came after all", "Bert", "Berta"]
  expect tab.texts(css(".call h4, .call strong")) == ["Anton", "Arne"]
  expect totals(tab) == all_five and signers(tab).has("Anton")
  expect attendance_rows(tab).has("Anton | Member, came after all | The whole meeting")
  expect stints(tab) == ["Bea", "for Berta in item 2"]

  saved = stored_council(tab)
  expect saved.absences == council.absences
  expect saved.meetings.all[todays_meeting].letters_sent()
    == council.meetings.all[todays_meeting].sent
  tab.visit("/meetings/{next_week}")
  expect substitutes(tab) == ["Arne for Anton"]
}

test "a member who came after all and missed every item is recorded as excused" {
  set_time_limit(2m)

  tab = open_council(werk_nord())
  tab.click("Record as held")
  for name in ["Arne", "Axel", "Bert"] { answer(tab, name, "Didn't come") }
  answer(tab, "Anton", "Came after all")
  tab.click("Anton missed item 3")
  expect counts_so_far(tab) == ["3 of 5 present", "3 of 5 present", "2 of 5 present"]
  for number in 1..=2 { tab.click("Anton missed item {number}") }
  expect tab.is_visible("That counts as “Excused”.")
  tab.click("Save")
  expect totals(tab) == List.filled(3, Text("2 of 5 present, no quorum"))
  expect attendance_rows(tab).has("Anton | Member, excused | –") and not signers(tab).has("Anton")
}

test "someone who has moved up can come after all, unlike a leaver or an absent substitute" {
  set_time_limit(2m)

  var council = werk_nord(is_invited: false)
  resign(edit council.roll, "Anton", february(10))
  for name in ["Arne", "Bodo"] { fall_ill(edit council, name, march(1)) }
  tab = open_council(council)
  tab.click("Record as held")
  expect tab.texts(css(".attendee:has(option[value=came_after_all]) strong")) == ["Arne"]
  answer(tab, "Alma", "Didn't come")
  answer(tab, "Arne", "Came after all")
  tab.click("Save")
  expect plates(tab)[2] == "Arne moved up Came after all" and totals(tab) == all_five
  expect stints(tab) == ["Bea", "for Berta in item 2"]
}

test "the roll call names a substitute who is in the member's seat, and isn't saved like that" {
  set_time_limit(2m)

  var council = werk_nord()
  involve(edit council, "Anton", 1)
  tab = open_council(council)
  tab.click("Record as held")
  answer(tab, "Anton", "Came after all")
  expect tab.texts(css(".missed")).last() == "Missed item 2 item 3"
    and counts_so_far(tab) == all_five
  expect tab.texts(css(".rival")) == ["Arne is present in the same seat for items 2, 3."]
  tab.click("Save")
  expect tab.has_text(css("[role=alert]"), "can't both have the seat") and tab.is_disabled("Undo")

  for number in 2..=3 { tab.click("Arne missed item {number}") }
  expect tab.count(css(".rival")) == 0
  tab.click("Save")
  expect totals(tab) == all_five and attendance_rows(tab).has("Arne | Substitute | Only item 1")
}

test "at a meeting with no agenda, the substitute has to make way for the whole of it" {
  set_time_limit(2m)

  var council = werk_nord()
  id = add_bare_meeting(edit council)
  tab = open_council(council)
  tab.visit("/meetings/{id}")
  tab.click("Record as held")
  answer(tab, "Anton", "Came after all")
  expect tab.texts(css(".rival")) == ["Arne is present in the same seat."]
  tab.click("Save")
  expect tab.has_text(css("[role=alert]"), "can't both have the seat") and tab.is_disabled("Undo")

  answer(tab, "Arne", "Came, but wasn't needed")
  for name in ["Axel", "Bert", "Berta"] { answer(tab, name, "Didn't come") }
  tab.click("Save")
  expect figures(tab)
    == "2 of 5 present, Quorum of 3 not met, 1 woman present, Minimum of 2 not met"
  expect totals(tab).is_empty() and signers(tab) == ["Anna", "Anton"]
  tab.click("Meetings")
  expect tab.texts(css("[aria-label=Held] .about :is(small, .badge)"))
    == ["No substitutes", "No quorum"]
}

test "the roll call opens when every member was excused and nobody could be called" {
  set_time_limit(2m)

  var council = Council("Works", roll_of([(100, "Anna*")]))
  fall_ill(edit council, "Anna", march(1))
  _ = add_meeting(edit council, march(1), [])
  tab = open_council(council)
  tab.click("Record as held")
  answer(tab, "Anna", "Came after all")
  tab.click("Save")
  expect figures(tab) == "1 of 1 present, Quorum of 1 met"
}

test "a correction gives the answer and takes it back, in an older record too" {
  set_time_limit(4m)

  tab = open_council(werk_nord())
  if each(true, false) {
    store_text(tab, as_save(roll_call_backup))
  } else {
    tab.click("Record as held")
    answer(tab, "Arne", "Didn't come")
    tab.click("Save")
  }

  tab.click("Absences")
  tab.click("Edit Anton, from Mar 1, 2027")
  tab.click("Delete absence")
  expect tab.is_visible("No absence has been entered.")
  tab.visit("/meetings/1")
  correct(tab, "Anton", "Came after all")
  expect totals(tab) == all_five
  correct(tab, "Anton", "Excused")
  expect totals(tab) == all_four
  both: List<Text> = [
    "Mar 1, 2027",
    "Anton: from “Excused” to “Came after all”",
    "Mar 1, 2027",
    "Anton: from “Came after all” to “Excused”",
  ]

  tab.reload()
  expect corrections(tab) == both
  elsewhere = open_other_browser()
  carry_backup(tab, elsewhere)
  expect corrections(elsewhere) == both and totals(elsewhere) == all_four
  elsewhere.click("Deutsch")
  expect corrections(elsewhere)[1] == "Anton: von „Entschuldigt“ zu „Doch erschienen“"
}
