// What the page shows when the gender minimum is short. It's 2 for women throughout.
import json
import test_tabs { BrowserTab, css, open_tab }
import ../model/agenda { Item }
import ../model/council { Council, unsaved }
import ../model/fixtures { id_of, ill, march, notice_for, resign, roll_of }
import ../model/roll { Roll }
import ./steps { choose_item, figures, go_to_next_meeting, open_part, substitutes }

with test_tabs

fn five_seats() -> Roll {
  roll_of([(150, "Anna* Axel* Anton* Arne"), (110, "Bert* Berta* Bea Bodo")])
}

// The meeting has one item, which concerns those in `involved`.
fn open_meeting(roll: Roll, absent: [Str] = [], involved: [Str] = []) -> BrowserTab {
  var council = Council("Works", roll)
  council.roll.rules.minimum = 2
  for name in absent { council.save_absence(ill(roll, name, march(9))) }
  id = council.meetings.add(notice_for(march(9)))
  item = Item { id: unsaved, title: "Transfer", involved: involved.map(name => id_of(roll, name)) }
  council.meetings.save_item(id, item)

  tab = open_tab("/rules")
  tab.store(:unsent, "council", `{"council":` + json.encode(council) + "}")
  go_to_next_meeting(tab)
  tab
}

fn passed_over_for_minimum(tab: BrowserTab) -> List<Text> {
  tab.texts(css(".skip")).filter(text => text.contains("minimum"))
}

test "nobody loses their turn to a minimum that gains nothing" {
  tab = open_meeting(five_seats(), absent: ["Anna", "Berta"])
  expect substitutes(tab) == ["Arne for Anna", "Bea for Berta"]
  expect tab.count(css(".skip")) == 0
  expect figures(tab)
    == "5 of 5 seats filled, Quorum of 3 met, 1 held by women, Minimum of 2 not met"
  open_part(tab, "Invitations")
  expect tab.texts(css(".recipient strong")) == ["Axel", "Anton", "Arne", "Bert", "Bea"]
}

test "someone does lose their turn if that meets the minimum" {
  tab = open_meeting(five_seats(), absent: ["Anna"])
  expect substitutes(tab) == ["Bea for Anna"]
  expect passed_over_for_minimum(tab)
    == ["Passed over: Arne The seat is needed for the minimum of 2 for women"]
  expect figures(tab) == "5 of 5 seats filled, Quorum of 3 met, 2 held by women, Minimum of 2 met"
}

test "a minimum that gains nothing leaves the order alone for an item" {
  tab = open_meeting(five_seats(), involved: ["Anna", "Berta"])
  choose_item(tab, "1. Transfer")
  expect substitutes(tab) == ["Arne for Anna", "Bea for Berta"]
}

test "a minimum that gains nothing leaves the order alone for moving up" {
  var roll = five_seats()
  for name in ["Anna", "Berta"] { resign(edit roll, name, march(1)) }
  expect open_meeting(roll).texts(css(".plate"))
    == ["Arne moved up", "Axel", "Anton", "Bert", "Bea moved up"]
}

test "no seat is left empty for a minimum that gains nothing" {
  var roll = roll_of([(120, "Anna* Axel* Alma"), (70, "Berta* Bodo")])
  roll.rules.exhaustion = :leave_empty
  tab = open_meeting(roll, absent: ["Anna", "Berta"])
  expect substitutes(tab) == ["Alma for Anna", "Bodo for Berta"]
  expect figures(tab)
    == "3 of 3 seats filled, Quorum of 2 met, 1 held by women, Minimum of 2 not met"
}

test "nobody who sits is shown as passed over for the minimum" {
  tab = open_meeting(roll_of([(100, "Anna* Ada* Axel* Arne Alma")]), absent: ["Anna", "Ada"])
  expect tab.texts(css(".plate strong")) == ["Arne", "Alma", "Axel"]
  expect passed_over_for_minimum(tab).is_empty()
}

test "a minimum that can't be met is approached, and is given as it was entered" {
  tab = open_meeting(roll_of([(100, "Anna* Ada* Axel* Arne Anton Alma")]), absent: ["Anna", "Ada"])
  expect tab.texts(css(".plate strong")) == ["Arne", "Alma", "Axel"]
  expect passed_over_for_minimum(tab)
    == ["Passed over: Anton The seat is needed for the minimum of 2 for women"]
  expect figures(tab)
    == "3 of 3 seats filled, Quorum of 2 met, 1 held by women, Minimum of 2 not met"
}
