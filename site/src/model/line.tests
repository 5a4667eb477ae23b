import ./fixtures { id_of, list_of, roll_of }

// A's next quotient is 300 / 3 = 100, B's is 240 / 2 = 120 and C's is 130 / 2 = 65.
fn three_lists() -> Roll {
  roll_of([(300, "Anna* Axel* Alma Arne"), (240, "Bert* Bea Bodo"), (130, "Carl* Cora")])
}

fn seats_of(roll: Roll) -> List<Seat> {
  roll.people.filter(it => it.is_elected).map(it => Seat { list: it.list, holder: it.id })
}

fn line_for_c(roll: Roll, seats: [Seat]) -> Text {
  line_for(roll, seats, list_of(roll, "C")).map(person => person.details.name).join(" ")
}

test "a seat's own list comes first, and then the list with the highest next quotient" {
  roll = three_lists()
  expect line_for_c(roll, seats_of(roll)) == "Cora Bea Bodo Alma Arne"
}

test "a list that has lent someone goes by its next quotient" {
  roll = three_lists()
  var seats = seats_of(roll)
  seats[3].holder = id_of(roll, "Bea")
  expect lenders(roll, seats).map(it => "{it.votes}/{it.divisor}") == ["130/1", "300/3", "240/3"]
}

test "a council may have its lists lend in a fixed order" {
  var roll = three_lists()
  roll.rules.exhaustion = :listed_order
  expect line_for_c(roll, seats_of(roll)) == "Cora Alma Arne Bea Bodo"
}

test "equal quotients go by the order of the lists" {
  var roll = roll_of([(300, "Anna* Axel* Alma"), (200, "Bert* Bea"), (100, "Carl*")])
  expect line_for_c(roll, seats_of(roll)) == "Alma Bea"
  first = roll.lists[0].id
  roll.move_list(first, none)
  expect line_for_c(roll, seats_of(roll)) == "Bea Alma"
}

test "quotients are compared exactly, and not rounded" {
  roll = roll_of([(301, "Anna* Axel* Alma"), (201, "Bert* Bea"), (100, "Carl*")])
  expect line_for_c(roll, seats_of(roll)) == "Bea Alma"
}
