import test_tabs { BrowserTab, css, open_tab }
import ../model/council { Council }
import ../model/fixtures {
  add_meeting, answers_of, fall_ill, february, id_of, march, roll_of, todays_meeting, werk_nord,
}
import ../model/roll { Details }
import ./old_backups { held_backup }
import ./saves { restore_from }
import ./steps { correct, figures, open_council, open_part }

with test_tabs

// Each name and number of meetings, followed by the meetings.
fn listed(tab: BrowserTab) -> List<Text> {
  tab.click("Substitutes")
  tab.texts(css("tbody tr > :not(:last-child), .stints li"))
}

fn rename(edit council: Council, name: Str, new_name: Str) {
  id = id_of(council.roll, name)
  council.roll.correct_person(id, Details { name: new_name, gender: :man })
}

test "each substitute who came is listed with their items and whom they replaced, and not why" {
  var council = werk_nord()
  tab = open_council(council)
  tab.click("Substitutes")
  expect tab.is_visible("No substitute has been present at a held meeting.")
  council.hold(todays_meeting, march(1))
  _ = open_council(council)
  expect listed(tab) == [
    "Arne",
    "1",
    "Mar 1, 2027 for Anton at the whole meeting",
    "Bea",
    "1",
    "Mar 1, 2027 for Berta in item 2",
  ]
  expect not tab.has_text(css("body"), "Holiday") and not tab.has_text(css("body"), "involved")
}

test "a substitute who wasn't reached, or missed their only item, isn't listed" {
  var council = werk_nord()
  fall_ill(edit council, "Bert", march(1))
  answers = answers_of(council.roll, [("Bodo", :not_reached)], [("Bea", [2]), ("Arne", [2])])
  council.hold(todays_meeting, march(1), answers: answers)
  expect listed(open_council(council)) == ["Arne", "1", "Mar 1, 2027 for Anton in items 1, 3"]
}

test "the list follows a correction, a move up, a new name and a withdrawal" {
  set_time_limit(3m)

  var council = werk_nord()
  answers = answers_of(council.roll, [("Arne", :did_not_come)])
  council.hold(todays_meeting, march(1), answers: answers)
  fall_ill(edit council, "Axel", february(22))
  last_week = add_meeting(edit council, february(22), [])
  council.hold(last_week, march(1))

  bea: List<Text> = ["Bea", "1", "Mar 1, 2027 for Berta in item 2"]
  (today, earlier) =
    ("Mar 1, 2027 for Anton at the whole meeting", "Feb 22, 2027 for Axel at the whole meeting")
  tab = open_council(council)
  expect listed(tab) == bea + ["Arne", "1", earlier]
  tab.click("Mar 1, 2027")
  correct(tab, "Arne", "Present")
  expect listed(tab) == ["Arne", "2", today, earlier, bea[0], bea[1], bea[2]]

  tab.click("Lists")
  tab.click("Edit Anton")
  tab.type("Leaving", "Resigned")
  tab.type("Last day", "2027-02-28")
  tab.click("Save")
  expect tab.is_visible("Moved up")
  tab.click("Edit Arne")
  tab.type("Name", "Arne Berg")
  tab.click("Save")
  expect listed(tab) == ["Arne Berg", "2", today, earlier, bea[0], bea[1], bea[2]]

  tab.click("Feb 22, 2027")
  tab.click("Withdraw the record")
  tab.click("Withdraw")
  expect listed(tab) == ["Arne Berg", "1", today, bea[0], bea[1], bea[2]]
}

test "someone who was renamed and then removed is listed under their last name" {
  var council = werk_nord()
  council.hold(todays_meeting, march(1))
  for name in ["Arne", "Anton", "Alma"] {
    id = id_of(council.roll, name)
    rename(edit council, name, "{name} Berg")
    council.remove_person(id)
  }

  expect council.removed_names.values() == ["Arne Berg", "Anton Berg"]
  expect listed(open_council(council))[..3]
    == ["Arne Berg", "1", "Mar 1, 2027 for Anton Berg at the whole meeting"]
}

test "a substitute for several items has one meeting, with each person whom they replaced" {
  var council = Council("Works", roll_of([(100, "Anna* Axel* Arne* Alma")]))
  id = add_meeting(edit council, march(1), [["Anna"], ["Axel"], [], ["Anna"], ["Arne"]])
  answers = answers_of(council.roll, [], [("Alma", [5])])
  council.hold(id, march(1), answers: answers)
  expect listed(open_council(council))
    == ["Alma", "1", "Mar 1, 2027 for Anna in items 1, 4, and for Axel in item 2"]
}

test "an older backup has everyone seated as present, and its attendance can be corrected" {
  set_time_limit(2m)

  // In one of these, an earlier version has removed Bodo from the roll since the meeting.
  (start, some(rest)) = held_backup.cut_text(
    `,{"id":10,"list":6,"details":{"name":"Bodo","gender":"man","email":""},"is_elected":false}`
  ) else panic("the backup has no Bodo")
  tab = open_tab("/rules")
  restore_from(tab, if each(true, false) { start + rest } else { held_backup })
  expect listed(tab) == [
    "Bea",
    "1",
    "Mar 1, 2027 for Anna at the whole meeting",
    "Bodo",
    "1",
    "Mar 1, 2027 for Berta at the whole meeting",
  ]

  tab.visit("/meetings/1")
  expect figures(tab).starts_with("5 of 5 present")
  open_part(tab, "Attendance")
  expect tab.count(css(".signature")) == 5 and tab.count(css(".corrections")) == 0
  correct(tab, "Bodo", "Not reached in time")
  expect tab.texts(css(".corrections p")) == ["Bodo: from “Present” to “Not reached in time”"]
  expect listed(tab) == ["Bea", "1", "Mar 1, 2027 for Anna at the whole meeting"]
}
