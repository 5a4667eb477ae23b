import test_tabs { css }
import ./steps { open_next_meeting, open_part }

with test_tabs

test "the attendance list has everyone's part in each item" {
  tab = open_next_meeting()
  open_part(tab, "Attendance")
  cells = tab.texts(css("tbody tr > :not(:last-child)"))
  expect cells.chunks(3).map(row => row.join(" | ")) == [
    "Petra Lindner | Member | All but item 4",
    "Murat Yilmaz | Member | The whole meeting",
    "Stefan Krüger | Member | The whole meeting",
    "Sabine Vogt | Member, excused | –",
    "Thomas Berger | Member | The whole meeting",
    "Andreas Roth | Member | The whole meeting",
    "Katrin Schubert | Member | The whole meeting",
    "Piotr Nowak | Member | All but item 3",
    "Michael Franke | Member, excused | –",
    "Aylin Demir | Substitute | The whole meeting",
    "Monika Haas | Substitute | Only item 4",
    "Felix Brandt | Substitute | The whole meeting",
    "Lena Hoffmann | Substitute | Only item 3",
  ]
  expect tab.count(css(".signature")) == 11
  expect tab.texts(css(".totals li"))[2] == "Transfer of Piotr Nowak: 9 of 9 seats filled"
}
