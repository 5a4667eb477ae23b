// What the screens show of a meeting at which not everyone was present.
import test_tabs { css }
import ../model/agenda { Item }
import ../model/council { Council, unsaved }
import ../model/fixtures {
  add_meeting, answers_of, february, march, roll_of, thinly_attended, todays_meeting, werk_nord,
}
import ./steps { attendance_rows, choose_item, figures, open_council, open_part }

with test_tabs

test "each figure and warning goes by those who were present for the item" {
  tab = open_council(thinly_attended())
  expect tab.texts(css(".figure p")) == [
    "2 to 4 of 5 present", "Quorum of 3 not met for item 3",
    "1 to 2 women present", "Minimum of 2 not met for items 2, 3",
  ]
  choose_item(tab, "1. Topic 1")
  expect figures(tab) == "4 of 5 present, Quorum of 3 met, 2 women present, Minimum of 2 met"
  choose_item(tab, "2. Topic 2")
  expect figures(tab) == "3 of 5 present, Quorum of 3 met, 1 woman present, Minimum of 2 not met"
  choose_item(tab, "3. Topic 3")
  expect figures(tab)
    == "2 of 5 present, Quorum of 3 not met, 1 woman present, Minimum of 2 not met"
  expect tab.texts(css(".agenda small"))
    == ["Bea for Berta", "Below the gender minimum: 1 woman present", "No quorum: 2 of 5 present"]
  tab.click("Meetings")
  expect tab.texts(css(".about small, .about .badge")) == ["With Arne, Bea", "No quorum"]
}

test "someone who is missing keeps their name on an unoccupied seat, and nobody is called" {
  tab = open_council(thinly_attended())
  expect tab.texts(css(".chair:has(.vacant) .plate")) == ["Axel Didn't come"]
  choose_item(tab, "2. Topic 2")
  expect tab.texts(css(".plate"))
    == ["Anna Missed this item", "Axel Didn't come", "Arne for Anton", "Bert", "Bea for Berta"]
  expect tab.texts(css(".chair:has(.vacant) strong")) == ["Anna", "Axel"]
  expect tab.texts(css(".call h4")) == ["Berta", "Anton"]
}

test "the attendance list has the items that each person attended, or else their answer" {
  tab = open_council(thinly_attended())
  open_part(tab, "Attendance")
  expect attendance_rows(tab) == [
    "Anna | Member | Only item 1",
    "Axel | Member | Didn't come",
    "Anton | Member, excused | –",
    "Bert | Member | All but item 3",
    "Berta | Member | All but item 2",
    "Arne | Substitute | The whole meeting",
    "Bea | Substitute | Only item 2",
  ]
  expect tab.texts(css("tbody tr:has(.signature) > :first-child"))
    == ["Anna", "Bert", "Berta", "Arne", "Bea"]
  expect tab.texts(css(".totals li"))
    == ["Topic 1: 4 of 5 present", "Topic 2: 3 of 5 present", "Topic 3: 2 of 5 present, no quorum"]
}

test "the list of meetings names only the substitutes who came" {
  var council = werk_nord()
  answers = answers_of(council.roll, [("Bea", :not_reached)])
  council.hold(todays_meeting, march(1), answers: answers)
  tab = open_council(council)
  expect tab.texts(css(".swap")) == ["Bea (not present) for Berta"]
  tab.click("Meetings")
  expect tab.texts(css(".about small, .about .badge")) == ["With Arne"]
}

test "a member who sat for no item is drawn as missing, and their substitute is counted" {
  var council = Council("Works", roll_of([(100, "Anna* Axel* Arne* Alma")]))
  id = add_meeting(edit council, march(1), [["Anna"]])
  council.hold(id, march(1))
  tab = open_council(council)
  expect figures(tab) == "3 of 3 present, Quorum of 2 met"
  expect tab.texts(css(".chair:has(.vacant) .plate")) == ["Anna Sat for no item"]
  choose_item(tab, "1. Topic 1")
  expect figures(tab) == "3 of 3 present, Quorum of 2 met"
}

test "a meeting with no agenda has no quorum if too few came" {
  var council = Council("Works", roll_of([(100, "Anna* Axel* Arne*")]))
  id = add_meeting(edit council, march(1), [])
  answers = answers_of(council.roll, [("Anna", :excused_late), ("Axel", :did_not_come)])
  council.hold(id, march(1), answers: answers)
  tab = open_council(council)
  expect figures(tab) == "1 of 3 present, Quorum of 2 not met"
  tab.click("Meetings")
  expect tab.texts(css(".about .badge")) == ["No quorum"]
}

test "substitutes for the only item count at the meeting as a whole" {
  var council = werk_nord(is_invited: false)
  id = add_meeting(edit council, february(22), [["Axel", "Anton", "Berta"]])
  council.hold(id, march(1))
  tab = open_council(council)
  tab.visit("/meetings/{id}")
  expect figures(tab) == "5 of 5 present, Quorum of 3 met, 2 women present, Minimum of 2 met"
  expect tab.texts(css(".chair:not(:has(.vacant)) strong")) == ["Anna", "Bert"]
}

test "a meeting has no quorum as a whole if its items had none, though enough people came" {
  var council = werk_nord()
  missed: List<(Str, List<Size>)> = [("Anna", [1, 2]), ("Arne", [1, 3]), ("Bert", [2, 3])]
  answers = answers_of(council.roll, [("Axel", :did_not_come)], missed)
  council.hold(todays_meeting, march(1), answers: answers)
  expect open_council(council).texts(css(".figure p")) == [
    "2 of 5 present", "Quorum of 3 not met for items 1, 2, 3",
    "1 to 2 women present", "Minimum of 2 not met for items 1, 2",
  ]
}

test "an item with no quorum says nothing of the minimum, which the meeting as a whole still names" {
  var council = werk_nord()
  council.roll.rules.minority = :man
  answers = answers_of(council.roll, [
    ("Bodo", :not_reached), ("Axel", :did_not_come), ("Arne", :did_not_come),
  ])
  council.hold(todays_meeting, march(1), answers: answers)
  tab = open_council(council)
  expect tab.texts(css(".figure p")) == [
    "2 to 3 of 5 present", "Quorum of 3 not met for item 2",
    "1 man present", "Minimum of 2 not met for items 1, 2, 3",
  ]
  expect tab.texts(css(".agenda :is(.item-title, small)")) == [
    "1. Topic 1",
    "Below the gender minimum: 1 man present",
    "2. Topic 2",
    "Bodo (not present) for Berta",
    "No quorum: 2 of 5 present",
    "3. Topic 3",
    "Below the gender minimum: 1 man present",
  ]
}

test "of four items, the figures and the attendance list name several by their numbers" {
  var council = werk_nord()
  council.meetings.save_item(todays_meeting, Item { id: unsaved, title: "Topic 4" })
  answers = answers_of(council.roll, [], [("Anna", [2, 4]), ("Axel", [4]), ("Bert", [4])])
  council.hold(todays_meeting, march(1), answers: answers)
  tab = open_council(council)
  expect tab.texts(css(".figure p")) == [
    "2 to 5 of 5 present", "Quorum of 3 not met for item 4",
    "1 to 2 women present", "Minimum of 2 not met for items 2, 4",
  ]
  open_part(tab, "Attendance")
  expect attendance_rows(tab)[..2]
    == ["Anna | Member | Only items 1, 3", "Axel | Member | All but item 4"]
  tab.click("Deutsch")
  expect attendance_rows(tab)[..2]
    == ["Anna | Mitglied | Nur TOP 1, 3", "Axel | Mitglied | Alle außer TOP 4"]
}

test "a planned meeting's figures as a whole are still those of the day's seats" {
  var council = Council("Works", roll_of([(100, "Anna* Axel* Arne*")]))
  _ = add_meeting(edit council, march(1), [["Anna", "Axel"]])
  tab = open_council(council)
  expect figures(tab) == "3 of 3 seats filled, Quorum of 2 met"
  choose_item(tab, "1. Topic 1")
  expect figures(tab) == "1 of 3 seats filled, Quorum of 2 not met"
}
