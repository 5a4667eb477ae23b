// What each part of a meeting puts on paper. Chromium applies the print styles here, but doesn't
// break the page into sheets.
import test_tabs { BrowserTab, css }
import ../model/council { Council }
import ../model/fixtures {
  add_meeting, answers_of, fall_ill, february, march, resign, roll_of, thinly_attended,
  todays_meeting, with_one_item,
}
import ../model/occasion { Excuse }
import ./steps { attendance_rows, choose_item, figures, open_council, open_next_meeting, open_part }

with test_tabs

// The widths of the sheets in pixels, inside margins of 1 cm.
const a4 = 718
const a5 = 484

fn print(tab: BrowserTab, width: Int) {
  tab.resize(width, 1000)
  tab.set_printing(true)
}

fn open_attendance(council: Council) -> BrowserTab {
  tab = open_council(council)
  open_part(tab, "Attendance")
  tab
}

fn gives_an_excuse(tab: BrowserTab) -> Bool {
  Excuse.all.any(excuse => tab.has_text(css("body"), excuse.label))
}

test "the printed attendance list has a line for each signature, and no controls or excuses" {
  set_time_limit(2m)

  tab = open_next_meeting()
  expect gives_an_excuse(tab)
  open_part(tab, "Attendance")
  controls = ["Print", "Record as held", "Who sits", "Undo", "Lists", "Start your own"]
  expect controls.all(control => tab.is_visible(control))
  on_screen = attendance_rows(tab)

  width = each(a4, a5)
  print(tab, width)
  expect controls.filter(control => tab.is_visible(control)).is_empty()
  expect not gives_an_excuse(tab)
  expect tab.is_visible("Regular meeting") and tab.has_text(css("hgroup"), "March 11, 2027")
  expect attendance_rows(tab) == on_screen and on_screen.size == 13
  lines = tab.bounding_boxes(css(".signature"))
  expect lines.size == 11
  expect lines.all(line => line.width >= 140.0 and line.x + line.width <= F64(width))
}

test "a large council's list is printed in full, even with long names" {
  set_time_limit(2m)

  names = List.filled_by(75, number => "Leutheusser-Schnarrenberger-{number}*")
  tab = open_attendance(with_one_item(roll_of([(100, names.join(" "))]), march(1)))
  print(tab, a4)
  lines = tab.bounding_boxes(css(".signature"))
  expect lines.size == 75 and lines.all(line => line.x + line.width <= F64(a4))

  // If the table scrolled inside a box, its last rows would be lost on paper.
  expect lines[74].y < tab.bounding_box(css(".totals")).y
  expect tab.texts(css(".totals li")) == ["Topic 1: 75 of 75 seats filled"]
}

test "a held meeting's list is printed from its record, and warns of an item with no quorum" {
  set_time_limit(2m)

  roll = roll_of([(100, "Anna* Axel* Arne* Alma")])
  var council = with_one_item(roll, march(1), involved: ["Anna", "Alma"], absent: ["Axel"])
  council.hold(1, march(1))
  resign(edit council.roll, "Arne", february(20))

  tab = open_attendance(council)
  print(tab, a4)
  expect attendance_rows(tab)
    == ["Anna | Member | –", "Axel | Member, excused | –", "Arne | Member | The whole meeting"]
  expect tab.count(css(".signature")) == 1 and not gives_an_excuse(tab)
  expect tab.is_visible("Topic 1: 1 of 3 present, no quorum")
}

test "a list in German is printed with its corrections, and with no English of the page's own" {
  set_time_limit(2m)

  var council = thinly_attended()
  answers = answers_of(council.roll, [("Bea", :not_reached)], [("Axel", [1, 3])])
  council.meetings.correct(todays_meeting, answers, march(2))
  tab = open_attendance(council)
  tab.click("Deutsch")
  english = ["has been held", "Correct the attendance", "English"]
  expect english.all(words => tab.has_text(css("main"), words))

  print(tab, each(a4, a5))
  expect english.filter(words => tab.has_text(css("main"), words)).is_empty()
  expect tab.is_visible("01.03.2027 · 09:05 Uhr · Room 2")
    and tab.is_visible("Betriebsrat Werk Nord")
  expect tab.texts(css(".corrections h3, .corrections strong, .corrections p")) == [
    "Berichtigungen",
    "02.03.2027",
    "Bea: von „Anwesend“ zu „Nicht rechtzeitig erreicht“",
    "Axel: von „Nicht erschienen“ zu „Anwesend, ohne TOP 1, 3“",
  ]
  expect tab.is_visible("Topic 2: 3 von 5 anwesend") and not tab.overflows_horizontally(css("html"))
}

test "a long list of substitutes is printed in full" {
  set_time_limit(3m)

  members = List.filled_by(12, number => "Member-{number}")
  others = List.filled_by(120, number => "Leutheusser-Schnarrenberger-{number}")
  var council = Council("Works", roll_of([(100, "{members.join("* ")}* {others.join(" ")}")]))

  // Each day twelve more of the substitutes are ill, so the next twelve sit, at two meetings.
  for day in 1..=10 {
    for name in members + others[..(day - 1) * 12] { fall_ill(edit council, name, march(day)) }
    for _ in 0..2 {
      id = add_meeting(edit council, march(day), [])
      council.hold(id, march(day))
    }
  }

  tab = open_council(council)
  tab.click("Substitutes")
  expect tab.is_visible("Print")
  width = each(a4, a5)
  print(tab, width)
  expect not tab.is_visible("Print") and not gives_an_excuse(tab)
  lines = tab.bounding_boxes(css(".stints span"))
  expect lines.size == 240 and lines.all(line => line.x + line.width <= F64(width))
  expect tab.texts(css(".stints li")).last() == "Mar 1, 2027 for Member-11 at the whole meeting"
}

test "a printed letter tells a substitute for one item nothing of the other items or people" {
  set_time_limit(2m)

  tab = open_next_meeting()
  open_part(tab, "Invitations")
  tab.click(css(".recipient strong", text: "Lena Hoffmann"))
  others = ["Petra Lindner", "Aylin Demir", "Mark as sent", "Open in mail"]
  expect others.all(other => tab.is_visible(other))

  print(tab, each(a4, a5))
  expect others.filter(other => tab.is_visible(other)).is_empty()
  expect tab.has_text(css(".letter"), "Dear Lena Hoffmann")
  expect tab.has_text(css(".letter"), "3. Transfer of Piotr Nowak")
  expect not tab.has_text(css("body"), "Regrading") and not gives_an_excuse(tab)
  expect not tab.overflows_horizontally(css("html"))
}

test "the printed seating keeps its item, its figures and its reasons" {
  set_time_limit(2m)

  tab = open_next_meeting()
  choose_item(tab, "4. Regrading of Petra Lindner")
  reasons = tab.texts(css(".call p, .call small"))
  expect tab.is_visible(css(".item-title"))

  print(tab, each(a4, a5))
  expect not tab.is_visible(css(".item-title"))
  expect tab.is_visible("Item 4: Regrading of Petra Lindner") and tab.count(css(".plate")) == 9
  expect figures(tab) == "9 of 9 seats filled, Quorum of 5 met, 3 held by women, Minimum of 3 met"
  expect tab.count(css(".call")) == 4 and reasons.all(reason => tab.is_visible(reason))
  expect not tab.overflows_horizontally(css("html"))
}
