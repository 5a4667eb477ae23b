import test_tabs { css, open_tab }
import ./steps { choose_item, figures, go_to_next_meeting, open_part, substitutes }

with test_tabs

const minimum_field = "Minimum of seats (0 for none)"

test "a lower minimum lets the next man sit" {
  tab = open_tab("/rules")
  tab.type(minimum_field, "2")
  go_to_next_meeting(tab)
  expect substitutes(tab) == ["Klaus Neumann for Sabine Vogt", "Felix Brandt for Michael Franke"]
  expect figures(tab) == "9 of 9 seats filled, Quorum of 5 met, 2 held by women, Minimum of 2 met"
}

test "a minimum that can't be reached is reported" {
  tab = open_tab("/rules")
  tab.type(minimum_field, "6")
  tab.click("Stay on the list")
  go_to_next_meeting(tab)
  expect tab.texts(css(".plate"))[4] == "Aylin Demir moved up"
  expect substitutes(tab) == ["Monika Haas for Sabine Vogt", "Lena Hoffmann for Michael Franke"]
  expect figures(tab).ends_with("5 held by women, Minimum of 6 not met")
  expect tab.texts(css(".swap"))[0] == "Felix Brandt for Piotr Nowak"
  expect tab.count(css(".agenda small", text: "Below the gender minimum")) == 5
}

test "the minimum can be for men" {
  tab = open_tab("/rules")
  tab.type("Minority gender", "men")
  go_to_next_meeting(tab)
  expect figures(tab).ends_with("7 held by men, Minimum of 3 met")
}

test "lists can lend in a fixed order" {
  tab = open_tab("/rules")
  tab.click("Borrow in a fixed order")
  go_to_next_meeting(tab)
  expect substitutes(tab)[1] == "Klaus Neumann for Michael Franke"
  expect tab.is_visible(
    "The lists lend in the council's order: Gemeinsam stark, then Offene Liste."
  )
}

test "an exhausted list's seat can be left empty" {
  tab = open_tab("/rules")
  tab.click("Leave the seat empty")
  go_to_next_meeting(tab)
  expect substitutes(tab)[1] == "Nobody for Michael Franke"
  expect figures(tab).starts_with("8 of 9 seats filled")
  expect tab.is_visible("Außendienst is exhausted, and the council's rules leave its seat empty.")
}

test "a number that's refused goes back to what it was" {
  tab = open_tab("/rules")
  tab.type("Seats", "7")
  tab.type(minimum_field, "10")
  tab.press("enter")
  expect tab.is_visible("The council can't have fewer seats than elected members.")
  expect tab.is_visible("The minimum can't be more than the council's seats.")
  expect tab.value("Seats") == "9" and tab.value(minimum_field) == "3"
}

test "nine are a quorum of eighteen seats, and every screen says that they aren't of nineteen" {
  (seats, warnings) = each(("18", 0), ("19", 5))
  tab = open_tab("/rules")
  tab.type("Seats", seats)
  tab.click("Meetings")
  expect tab.has_text(css("[aria-label=Planned]"), "No quorum") == (warnings > 0)
  expect not tab.has_text(css("[aria-label=Held]"), "No quorum")
  tab.click("See who sits, and why")
  expect figures(tab)
    .contains(if warnings > 0 { "Quorum of 10 not met" } else { "Quorum of 9 met" })
  expect tab.count(css(".agenda .danger")) == warnings
  open_part(tab, "Attendance")
  expect tab.count(css(".totals .danger")) == warnings
}

test "moving a list up makes it lend first" {
  tab = open_tab("/rules")
  tab.click("Borrow in a fixed order")
  tab.focus("Move Offene Liste")
  for key in ["space", "up", "space"] { tab.press(key) }
  go_to_next_meeting(tab)
  expect substitutes(tab)[1] == "Felix Brandt for Michael Franke"
}

test "a minimum that stays on its list gives way, and the item is marked" {
  tab = open_tab("/rules")
  tab.click("Stay on the list")
  go_to_next_meeting(tab)
  choose_item(tab, "4. Regrading of Petra Lindner")
  tab.click("Excuse Monika Haas")
  tab.click("Is away for this item")
  expect substitutes(tab)[0] == "Klaus Neumann for Petra Lindner"
  expect tab.texts(css(".agenda .warning")) == ["Below the gender minimum"]
}
