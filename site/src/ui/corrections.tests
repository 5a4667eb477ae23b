// Correcting who came to a held meeting.
import test_tabs { BrowserTab, becomes_true, css, open_tab, wait }
import ../model/fixtures {
  answers_of, fall_ill, february, march, resign, thinly_attended, todays_meeting, werk_nord,
}
import ./saves { carry_backup, open_other_browser }
import ./steps {
  answer, choose_item, correct, corrections, figures, open_council, substitutes, totals,
}

with test_tabs

const thin_totals: List<Text> = ["4 of 5 present", "3 of 5 present", "2 of 5 present, no quorum"]

test "a correction goes by the record, whatever has happened to the lists and rules since" {
  set_time_limit(2m)

  var council = thinly_attended()
  resign(edit council.roll, "Arne", february(28))
  council.roll.rules.minimum = 0
  tab = open_council(council)
  correct(tab, "Axel", "Present")
  choose_item(tab, "2. Topic 2")
  expect substitutes(tab) == ["Arne for Anton", "Bea for Berta"]
  expect figures(tab) == "4 of 5 present, Quorum of 3 met, 1 woman present, Minimum of 2 not met"
  expect totals(tab) == ["5 of 5 present", "4 of 5 present", "3 of 5 present"]
  expect corrections(tab) == ["Mar 1, 2027", "Axel: from “Didn't come” to “Present”"]

  tab.click("Correct the attendance")
  tab.click("Save")
  expect tab.count(css(".corrections li")) == 1 and tab.count(css("dialog[open]")) == 0
  tab.click("Meetings")
  expect tab.texts(css(".about small, .about .badge")) == ["With Arne, Bea"]
}

test "corrections are listed oldest first, and outlast a reload and a backup" {
  set_time_limit(2m)

  tab = open_council(thinly_attended())
  correct(tab, "Axel", "Present")
  wait(24h)
  correct(tab, "Axel", "Didn't come")
  both: List<Text> = [
    "Mar 1, 2027", "Axel: from “Didn't come” to “Present”",
    "Mar 2, 2027", "Axel: from “Present” to “Didn't come”",
  ]

  tab.reload()
  expect corrections(tab) == both and totals(tab) == thin_totals
  elsewhere = open_other_browser()
  carry_backup(tab, elsewhere)
  expect corrections(elsewhere) == both and totals(elsewhere) == thin_totals
}

test "a correction starts from the current answers, and Undo takes it back" {
  set_time_limit(2m)

  tab = open_council(thinly_attended())
  tab.click("Correct the attendance")
  expect tab.value("Answer for Axel") == "did_not_come"
  expect tab.is_checked("Anna missed item 2") and not tab.is_checked("Anna missed item 1")
  tab.click("Anna missed item 2")
  answer(tab, "Bert", "Excused too late")
  tab.click("Save")
  expect corrections(tab) == [
    "Mar 1, 2027",
    "Anna: from “Present, missed items 2, 3” to “Present, missed item 3”",
    "Bert: from “Present, missed item 3” to “Excused too late”",
  ]
  tab.click("Undo")
  expect corrections(tab).is_empty() and totals(tab) == thin_totals
}

test "someone who got no invitation keeps their answer when the roll call is opened again" {
  var council = werk_nord()
  fall_ill(edit council, "Bert", march(1))
  answers = answers_of(council.roll, [("Bodo", :not_reached)])
  council.hold(todays_meeting, march(1), answers: answers)
  tab = open_council(council)
  tab.click("Correct the attendance")
  expect tab.value("Answer for Bodo") == "not_reached"
}

test "a correction that leaves nobody present isn't saved" {
  tab = open_council(thinly_attended())
  tab.click("Correct the attendance")
  for name in ["Anna", "Arne", "Bert", "Berta", "Bea"] { answer(tab, name, "Didn't come") }
  tab.click("Save")
  expect tab.is_visible("At least one person has to be present.")
  tab.click("Cancel")
  expect tab.is_disabled("Undo")
}

test "withdrawing a record says that it drops the answers and corrections, and does" {
  set_time_limit(2m)

  tab = open_council(thinly_attended())
  correct(tab, "Bea", "Didn't come")
  tab.click("Withdraw the record")
  expect tab.has_text(css("dialog[open]"), "answers and corrections will be dropped")
  tab.click("Withdraw")
  tab.click("Record as held")
  tab.click("Save")
  expect totals(tab) == ["5 of 5 present", "5 of 5 present", "5 of 5 present"]
  expect corrections(tab).is_empty()
}

test "a correction that was left open doesn't overwrite one from another tab" {
  set_time_limit(2m)

  tab = open_council(thinly_attended())
  tab.click("Correct the attendance")
  other = open_tab("/meetings/1")
  correct(other, "Axel", "Present")
  answer(tab, "Bea", "Didn't come")
  tab.click("Save")
  expect tab.is_visible("Another tab has changed this. Cancel, and open it again.")
  expect corrections(other) == ["Mar 1, 2027", "Axel: from “Didn't come” to “Present”"]
}
