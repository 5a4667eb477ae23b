import test_tabs { css, open_tab }
import ../model/council { Council }
import ../model/fixtures { add_meeting, fall_ill, february, march, resign, roll_of }
import ./steps { choose_item, figures, open_council, open_next_meeting, substitutes }

with test_tabs

test "each open seat says who was passed over, and why" {
  tab = open_next_meeting()
  expect tab.texts(css(".call h4, .call .skip, .call strong, .call p")) == [
    "Sabine Vogt",
    "Holiday, Mar 8 to Mar 19, 2027",
    "Passed over: Thomas Berger Had already moved up to the council",
    "Passed over: Daniel Okafor Training, Mar 9 to Mar 12, 2027",
    "Passed over: Klaus Neumann The seat is needed for the minimum of 3 for women",
    "Aylin Demir",
    "Next in line among the women on Gemeinsam stark.",
    "Michael Franke",
    "Business trip, Mar 10 to Mar 11, 2027",
    "Passed over: Jens Peters Parental leave, Feb 22 to Apr 23, 2027",
    "Felix Brandt",
    "Außendienst is exhausted, so the seat goes to Offene Liste.",
    "The lists lend by their next quotient: Offene Liste (101 ÷ 4 = 25.25), then Gemeinsam stark (148 ÷ 6 = 24.67).",
    "Jörg Albrecht",
    "Resigned, last day Feb 19, 2027",
    "Thomas Berger",
    "Next in line on Gemeinsam stark.",
  ]
}

test "an item that concerns a member has its own substitute, and the next item doesn't" {
  tab = open_next_meeting()
  expect tab.texts(css(".swap"))
    == ["Lena Hoffmann for Piotr Nowak", "Monika Haas for Petra Lindner"]
  choose_item(tab, "3. Transfer of Piotr Nowak")
  expect substitutes(tab) == [
    "Aylin Demir for Sabine Vogt",
    "Lena Hoffmann for Piotr Nowak",
    "Felix Brandt for Michael Franke",
  ]
  expect tab.texts(css(".skip"))[0]
    == "Passed over: Felix Brandt Already stands in for Michael Franke"
  expect figures(tab) == "9 of 9 seats filled, Quorum of 5 met, 4 held by women, Minimum of 3 met"
  choose_item(tab, "5. Preparing the works meeting")
  expect substitutes(tab) == ["Aylin Demir for Sabine Vogt", "Felix Brandt for Michael Franke"]
}

test "an address with no meeting says so" {
  expect open_tab("/meetings/999").is_visible("This meeting isn't on the roll.")
}

test "a seat's menu takes someone out of one item, or out of the whole day" {
  set_time_limit(2m)

  tab = open_next_meeting()
  choose_item(tab, "1. Minutes of the last meeting")
  tab.click("Excuse Murat Yilmaz")
  (command, cause) = each(
    ("Is personally involved in this item", "Personally involved"),
    ("Is away for this item", "Away for this item"),
  )
  tab.click(command)
  expect tab.texts(css(".opening p"))[0] == cause
  expect tab.texts(css(".swap"))[0] == "Klaus Neumann for Murat Yilmaz"
  tab.click("Excuse Stefan Krüger")
  tab.click("Is absent that day…")
  tab.click("Save")
  expect substitutes(tab)[..2]
    == ["Monika Haas for Murat Yilmaz", "Klaus Neumann for Stefan Krüger"]
}

test "the minimum takes a seat to another list when its own has no women left" {
  tab = open_next_meeting()
  choose_item(tab, "4. Regrading of Petra Lindner")
  tab.click("Excuse Monika Haas")
  tab.click("Is away for this item")
  expect substitutes(tab)[0] == "Lena Hoffmann for Petra Lindner"
  expect tab.texts(css(".skip")).has("Passed over: Monika Haas Away for this item")
  expect tab.is_visible(
    "Gemeinsam stark has no women left to call, so the minimum takes the seat to Offene Liste."
  )
}

test "a substitute's own substitute is shown as standing in for them" {
  tab = open_next_meeting()
  choose_item(tab, "1. Minutes of the last meeting")
  tab.click("Excuse Aylin Demir")
  tab.click("Is personally involved in this item")
  expect substitutes(tab)[0] == "Monika Haas for Aylin Demir"
}

test "seven absences on one list give one line of those who already stand in under each seat" {
  members = List.filled_by(7, at => "M{at}")
  var council = Council("Works", roll_of([(100, "{members.join("* ")}* S0 S1 S2 S3 S4 S5 S6")]))
  for name in members { fall_ill(edit council, name, march(9)) }
  _ = add_meeting(edit council, march(9), [])
  lines = open_council(council).texts(css(".skip"))
  expect lines.size == 6 and lines[0] == "Passed over: S0 Already stands in for M0"
  expect lines[5]
    == "Passed over: S0 (for M0), S1 (for M1), S2 (for M2), S3 (for M3), S4 (for M4), S5 (for M5) Already stand in"
}

test "the other reasons keep their own lines beside the shared one" {
  var council = Council("Works", roll_of([(100, "M0* M1* M2* M3* S0 S1 S2 S3 S4")]))
  resign(edit council.roll, "M3", february(1))
  for name in ["M0", "M1", "M2", "S2"] { fall_ill(edit council, name, march(9)) }
  _ = add_meeting(edit council, march(9), [])
  expect open_council(council).texts(css("[aria-label='The line for the seat of M2'] .skip")) == [
    "Passed over: S0 Had already moved up to the council",
    "Passed over: S1 (for M0), S3 (for M1) Already stand in",
    "Passed over: S2 Illness, Mar 9, 2027",
  ]
}
