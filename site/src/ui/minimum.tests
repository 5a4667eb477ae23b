// What the page shows when the gender minimum is short. It's 2 for women unless a test says.
import test_tabs { BrowserTab, css }
import ../model/fixtures { march, resign, roll_of, with_one_item }
import ../model/roll { Roll }
import ./steps { choose_item, figures, open_council, open_part, substitutes }

with test_tabs

fn five_seats() -> Roll {
  roll_of([(150, "Anna* Axel* Anton* Arne"), (110, "Bert* Berta* Bea Bodo")])
}

fn open_seating(
  take roll: Roll,
  absent: [Str] = [],
  involved: [Str] = [],
  minimum: Size = 2,
) -> BrowserTab {
  roll.rules.minimum = minimum
  open_council(with_one_item(roll, march(9), involved: involved, absent: absent))
}

fn passed_over_for_minimum(tab: BrowserTab) -> List<Text> {
  tab.texts(css(".skip")).filter(text => text.contains("minimum"))
}

test "nobody loses their turn to a minimum that gains nothing" {
  tab = open_seating(five_seats(), absent: ["Anna", "Berta"])
  expect substitutes(tab) == ["Arne for Anna", "Bea for Berta"]
  expect tab.count(css(".skip")) == 0
  expect figures(tab)
    == "5 of 5 seats filled, Quorum of 3 met, 1 held by women, Minimum of 2 not met"
  open_part(tab, "Invitations")
  expect tab.texts(css(".recipient strong")) == ["Axel", "Anton", "Arne", "Bert", "Bea"]
}

test "someone does lose their turn if that meets the minimum" {
  tab = open_seating(five_seats(), absent: ["Anna"])
  expect substitutes(tab) == ["Bea for Anna"]
  expect passed_over_for_minimum(tab)
    == ["Passed over: Arne The seat is needed for the minimum of 2 for women"]
  expect figures(tab) == "5 of 5 seats filled, Quorum of 3 met, 2 held by women, Minimum of 2 met"
}

test "a minimum that gains nothing leaves the order alone for an item" {
  tab = open_seating(five_seats(), involved: ["Anna", "Berta"])
  choose_item(tab, "1. Topic 1")
  expect substitutes(tab) == ["Arne for Anna", "Bea for Berta"]
}

test "a minimum that gains nothing leaves the order alone for moving up" {
  var roll = five_seats()
  for name in ["Anna", "Berta"] { resign(edit roll, name, march(1)) }
  expect open_seating(roll).texts(css(".plate"))
    == ["Arne moved up", "Axel", "Anton", "Bert", "Bea moved up"]
}

test "no seat is left empty for a minimum that gains nothing" {
  var roll = roll_of([(120, "Anna* Axel* Alma"), (70, "Berta* Bodo")])
  roll.rules.exhaustion = :leave_empty
  tab = open_seating(roll, absent: ["Anna", "Berta"])
  expect substitutes(tab) == ["Alma for Anna", "Bodo for Berta"]
  expect figures(tab)
    == "3 of 3 seats filled, Quorum of 2 met, 1 held by women, Minimum of 2 not met"
}

test "nobody who sits is shown as passed over for the minimum" {
  tab = open_seating(roll_of([(100, "Anna* Ada* Axel* Arne Alma")]), absent: ["Anna", "Ada"])
  expect tab.texts(css(".plate strong")) == ["Arne", "Alma", "Axel"]
  expect passed_over_for_minimum(tab).is_empty()
}

test "a minimum that can't be met is approached, and is given as it was entered" {
  tab = open_seating(roll_of([(100, "Anna* Ada* Axel* Arne Anton Alma")]), absent: ["Anna", "Ada"])
  expect tab.texts(css(".plate strong")) == ["Arne", "Alma", "Axel"]
  expect passed_over_for_minimum(tab)
    == ["Passed over: Anton The seat is needed for the minimum of 2 for women"]
  expect figures(tab)
    == "3 of 3 seats filled, Quorum of 2 met, 1 held by women, Minimum of 2 not met"
}

test "a list's only substitute fills its own seat, and not an exhausted list's" {
  roll = roll_of([(120, "Anna* Alma"), (100, "Bert*"), (90, "Carl*")])
  tab = open_seating(roll, absent: ["Anna", "Bert"], minimum: 1)
  expect substitutes(tab) == ["Alma for Anna", "Nobody for Bert"]
  expect figures(tab) == "2 of 3 seats filled, Quorum of 2 met, 1 held by women, Minimum of 1 met"
}

test "it's the exhausted list that borrows, and not the one that had a substitute" {
  roll = roll_of([(120, "Anna* Alma"), (100, "Bert*"), (90, "Carl* Chris")])
  tab = open_seating(roll, absent: ["Anna", "Bert"], minimum: 1)
  expect substitutes(tab) == ["Alma for Anna", "Chris for Bert"]
  expect tab.texts(css(".skip")) == ["Passed over: Alma Already stands in for Anna"]
}

fn no_woman_behind_anna() -> Roll {
  roll_of([(120, "Anna* Arne"), (100, "Berta* Bodo Bea"), (90, "Carl* Chris Carla")])
}

test "a list's last woman fills its own seat, so that list is asked when she can't sit" {
  tab = open_seating(no_woman_behind_anna(), absent: ["Anna", "Berta"], involved: ["Bea"])
  expect substitutes(tab) == ["Carla for Anna", "Bea for Berta"]
  choose_item(tab, "1. Topic 1")
  expect substitutes(tab) == ["Carla for Anna", "Bodo for Bea"]
  open_part(tab, "Invitations")
  expect tab.texts(css(".recipient strong")) == ["Bodo", "Carl", "Carla"]
}

test "a list fills its own seat first for an item" {
  tab = open_seating(no_woman_behind_anna(), involved: ["Anna", "Berta"])
  choose_item(tab, "1. Topic 1")
  expect substitutes(tab) == ["Carla for Anna", "Bea for Berta"]
}

test "a list's last woman moves up to its own seat, so that list is asked when she's absent" {
  var roll = no_woman_behind_anna()
  for name in ["Anna", "Berta"] { resign(edit roll, name, march(1)) }
  expect open_seating(roll).texts(css(".plate")) == ["Carla moved up", "Bea moved up", "Carl"]
  expect substitutes(open_seating(roll, absent: ["Bea"])) == ["Bodo for Bea"]
}

test "the minimum falls on a list that has a woman, and not on a seat that's borrowed" {
  roll = roll_of([(100, "Anna* Arne Alma"), (120, "Bert* Bodo Bea"), (90, "Carl*")])
  tab = open_seating(roll, absent: ["Anna", "Carl"], minimum: 1)
  expect substitutes(tab) == ["Alma for Anna", "Bodo for Carl"]
  expect passed_over_for_minimum(tab)
    == ["Passed over: Arne The seat is needed for the minimum of 1 for women"]
}

test "someone can lose their turn to the minimum while a seat is left empty" {
  var roll = roll_of([(120, "Anna* Arne Alma"), (100, "Bert*"), (90, "Carl*")])
  roll.rules.exhaustion = :leave_empty
  tab = open_seating(roll, absent: ["Anna", "Bert"], minimum: 1)
  expect substitutes(tab) == ["Alma for Anna", "Nobody for Bert"]
  expect passed_over_for_minimum(tab)
    == ["Passed over: Arne The seat is needed for the minimum of 1 for women"]
}
