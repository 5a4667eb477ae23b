import test_tabs { css }
import ./steps { open_next_meeting, open_part }

with test_tabs

test "the attendance list has everyone's part in each item" {
  tab = open_next_meeting()
  open_part(tab, "Attendance")
  cells = tab.texts(css("tbody tr:has(span) > :not(:last-child)"))
  expect cells.chunks(7).map(row => row.join(" ")) == [
    "Petra Lindner Member Sits Sits Sits Involved Sits",
    "Murat Yilmaz Member Sits Sits Sits Sits Sits",
    "Stefan Krüger Member Sits Sits Sits Sits Sits",
    "Sabine Vogt Member, excused – – – – –",
    "Thomas Berger Member Sits Sits Sits Sits Sits",
    "Andreas Roth Member Sits Sits Sits Sits Sits",
    "Katrin Schubert Member Sits Sits Sits Sits Sits",
    "Piotr Nowak Member Sits Sits Involved Sits Sits",
    "Michael Franke Member, excused – – – – –",
    "Aylin Demir Substitute Sits Sits Sits Sits Sits",
    "Monika Haas Substitute – – – Sits –",
    "Felix Brandt Substitute Sits Sits Sits Sits Sits",
    "Lena Hoffmann Substitute – – Sits – –",
  ]
  expect tab.count(css(".signature")) == 11
  expect tab.texts(css(".totals li"))[2] == "Transfer of Piotr Nowak: 9 of 9 seats filled"
}
