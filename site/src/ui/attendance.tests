import test_tabs { css }
import ../model/fixtures { answers_of, fall_ill, march, todays_meeting, werk_nord }
import ./saves { warns_of_unsaved }
import ./steps { attendance_rows, open_council, open_next_meeting, open_part }

with test_tabs

test "the attendance list has everyone's part in each item" {
  tab = open_next_meeting()
  open_part(tab, "Attendance")
  cells = tab.texts(css("tbody tr > :not(:last-child)"))
  expect cells.chunks(3).map(row => row.join(" | ")) == [
    "Petra Lindner | Member | All but item 4",
    "Murat Yilmaz | Member | The whole meeting",
    "Stefan Krüger | Member | The whole meeting",
    "Sabine Vogt | Member, excused | –",
    "Thomas Berger | Member | The whole meeting",
    "Andreas Roth | Member | The whole meeting",
    "Katrin Schubert | Member | The whole meeting",
    "Piotr Nowak | Member | All but item 3",
    "Michael Franke | Member, excused | –",
    "Aylin Demir | Substitute | The whole meeting",
    "Monika Haas | Substitute | Only item 4",
    "Felix Brandt | Substitute | The whole meeting",
    "Lena Hoffmann | Substitute | Only item 3",
  ]
  expect tab.count(css(".signature")) == 11
  expect tab.texts(css(".totals li"))[2] == "Transfer of Piotr Nowak: 9 of 9 seats filled"
}

test "the attendance list names the workplace, and no illness, in either language" {
  var council = werk_nord()
  answers = answers_of(council.roll, [("Bert", :excused_late)], [("Anna", [3]), ("Axel", [3])])
  council.hold(todays_meeting, march(1), answers: answers)
  fall_ill(edit council, "Bert", march(1))
  tab = open_council(council)
  open_part(tab, "Attendance")
  expect tab.texts(css(".heading > *")) == ["Attendance list", "Works council of Werk Nord"]
  expect attendance_rows(tab).has("Bert | Member | Excused too late")
    and not tab.has_text(css("body"), "Illness")

  tab.click("Deutsch")
  expect tab.texts(css(".heading > *")) == ["Anwesenheitsliste", "Betriebsrat Werk Nord"]
  expect tab.texts(css("thead th")) == ["Name", "Funktion", "Teilnahme", "Unterschrift"]
  expect attendance_rows(tab) == [
    "Anna | Mitglied | Alle außer TOP 3",
    "Axel | Mitglied | Alle außer TOP 3",
    "Anton | Mitglied, entschuldigt | –",
    "Bert | Mitglied | Zu spät entschuldigt",
    "Berta | Mitglied | Alle außer TOP 2",
    "Arne | Ersatzmitglied | Die ganze Sitzung",
    "Bea | Ersatzmitglied | Nur TOP 2",
  ]
  expect tab.texts(css(".totals li"))[1..]
    == ["Topic 2: 4 von 5 anwesend", "Topic 3: 2 von 5 anwesend, nicht beschlussfähig"]
}

test "a planned meeting's list is in the language of its letters" {
  tab = open_council(werk_nord())
  open_part(tab, "Invitations")
  tab.click("Deutsch")
  expect tab.has_text(css("hgroup"), "March 1, 2027")
  open_part(tab, "Attendance")
  expect tab.texts(css(".totals li"))[0] == "Topic 1: 5 von 5 Sitzen besetzt"
}

test "a choice of language that can't be saved gets a notice, and lasts until a reload" {
  tab = open_council(werk_nord())
  open_part(tab, "Attendance")
  tab.set_storage_full(true)
  tab.click("Deutsch")
  expect tab.texts(css(".heading h2")) == ["Anwesenheitsliste"]
  expect tab.texts(css("thead th")) == ["Name", "Funktion", "Nimmt teil", "Unterschrift"]
  expect warns_of_unsaved(tab) and not tab.is_visible("Download a backup with these changes")
  tab.click("Dismiss")
  expect not warns_of_unsaved(tab)
  tab.reload()
  open_part(tab, "Attendance")
  expect tab.texts(css(".heading h2")) == ["Attendance list"]
}
