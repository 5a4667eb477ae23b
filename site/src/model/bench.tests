import ./fixtures { id_of, march, roll_of, sitting_names }

// Who sits, seat by seat, when the people in `away` can't.
fn sitting_without(roll: Roll, away: [Str]) -> Text {
  var bench = Bench.elected(roll)
  _ = bench.refill(roll, Occasion { day: march(9), away: away.map(name => id_of(roll, name)) })
  sitting_names(roll, bench)
}

test "two seats of one list go to its next two candidates" {
  roll = roll_of([(200, "Anna* Axel* Arne Alma Anton"), (100, "Bert* Bodo")])
  expect sitting_without(roll, []) == "Anna Axel Bert"
  expect sitting_without(roll, ["Anna", "Axel"]) == "Alma Arne Bert"
}

test "a man may stand in for a woman while the minimum is met without her" {
  var roll = roll_of([(200, "Anna* Ada* Axel* Arne Alma")])
  roll.rules.minimum = 1
  expect sitting_without(roll, ["Anna"]) == "Arne Ada Axel"
  roll.rules.minimum = 2
  expect sitting_without(roll, ["Anna"]) == "Alma Ada Axel"
}

test "nobody is passed over if another list's next candidate meets the minimum" {
  var roll = roll_of([(200, "Anna* Arne Alma"), (100, "Bert* Bea Bodo")])
  roll.rules.minimum = 1
  expect sitting_without(roll, ["Anna", "Bert"]) == "Arne Bea"
}

test "the minimum falls on the seat that a woman left" {
  var roll = roll_of([(200, "Anna* Arne Alma"), (100, "Bert* Bodo Bea")])
  roll.rules.minimum = 1
  expect sitting_without(roll, ["Anna", "Bert"]) == "Alma Bodo"
}

test "of two seats that women left, the minimum falls on the one with the lower quotient" {
  var roll = roll_of([(180, "Axel* Anna* Arne Alma"), (100, "Berta* Bodo Bea")])
  roll.rules.minimum = 1
  expect sitting_without(roll, ["Anna", "Berta"]) == "Axel Alma Bodo"
}

test "no seat changes lists if another open seat's list can meet the minimum" {
  var roll = roll_of([(200, "Anna* Arne"), (100, "Bert* Bodo Bea")])
  roll.rules.minimum = 1
  roll.rules.minimum_crosses_lists = each(true, false)
  expect sitting_without(roll, ["Anna", "Bert"]) == "Arne Bea"
}

test "a list fills its own seat before it lends" {
  roll = roll_of([(200, "Axel*"), (100, "Bert* Bodo Bruno")])
  expect sitting_without(roll, ["Axel", "Bert"]) == "Bruno Bodo"
}

test "two borrowed seats go to the two highest quotients" {
  // B's next quotients are 150 and 100, and C's is 110.
  roll = roll_of([(500, "Axel* Arne*"), (300, "Bert* Bodo Bruno"), (220, "Carl* Chris")])
  expect sitting_without(roll, ["Axel", "Arne"]) == "Bodo Chris Bert Carl"
}

test "a seat stays empty when the substitutes run out" {
  roll = roll_of([(200, "Axel* Arne* Anton")])
  expect sitting_without(roll, ["Axel", "Arne"]) == "Anton -"
}

test "a borrowed seat doesn't bear the minimum for a woman whose own list can replace her" {
  var roll = roll_of([(100, "Anna* Arne Alma"), (200, "Bert* Bodo Bea"), (90, "Carl*")])
  roll.rules.minimum = 1
  expect sitting_without(roll, ["Anna", "Carl"]) == "Alma Bert Bodo"
}

test "of two seats with equal quotients, the minimum falls on the later list's" {
  var roll = roll_of([(100, "Anna* Arne Alma"), (100, "Berta* Bodo Bea")])
  roll.rules.minimum = 1
  expect sitting_without(roll, ["Anna", "Berta"]) == "Arne Bea"
  first = roll.lists[0].id
  roll.move_list(first, none)
  expect sitting_without(roll, ["Anna", "Berta"]) == "Alma Bodo"
}

test "a minimum that stays on its lists isn't left to a seat whose list can't meet it" {
  var roll = roll_of([(300, "Axel*"), (200, "Bert* Bodo Bea"), (90, "Carl* Chris")])
  roll.rules.minimum = each(1, 2)
  roll.rules.minimum_crosses_lists = false
  expect sitting_without(roll, ["Axel", "Carl"]) == "Bea Bert Chris"
}

test "a minimum that can't be met takes a seat that would stay empty before anyone's turn" {
  var roll = roll_of([(200, "Anna* Arne Alma"), (100, "Bert*")])
  roll.rules.minimum = 2
  roll.rules.exhaustion = :leave_empty
  expect sitting_without(roll, ["Anna", "Bert"]) == "Arne Alma"
}

test "a minimum that can be met costs a turn sooner than fill a seat that a man left empty" {
  var roll = roll_of([(200, "Anna* Arne Alma"), (100, "Bert*")])
  roll.rules.minimum = 1
  roll.rules.exhaustion = :leave_empty
  expect sitting_without(roll, ["Anna", "Bert"]) == "Alma -"
}

test "an exhausted list's seat bears the minimum if a woman left it and it can cross lists" {
  var roll = roll_of([(100, "Anna*"), (100, "Bert* Bodo Bea"), (300, "Carl* Chris Carla")])
  roll.rules.minimum = 1
  expect sitting_without(roll, ["Anna", "Bert"]) == "Carla Bodo Carl"
}

test "the minimum doesn't take a list's last woman while that list's own seat needs her" {
  var roll = roll_of([(300, "Anna* Arne"), (100, "Bert* Bodo Bea"), (90, "Carl* Chris Carla")])
  roll.rules.minimum = 2
  expect sitting_without(roll, ["Anna", "Bert"]) == "Carla Bea Carl"
}

test "a list that can't spare its only substitute keeps him, though he's not of the minority" {
  var roll = roll_of([(300, "Axel*"), (200, "Bert* Bodo"), (90, "Carl* Chris Carla")])
  roll.rules.minimum = 1
  roll.rules.minimum_crosses_lists = each(true, false)
  roll.rules.exhaustion = each(:next_quotient, :listed_order)
  expect sitting_without(roll, ["Axel", "Bert", "Carl"]) == "Chris Bodo Carla"
}

test "a list doesn't lend a man while the minimum takes its own seat to another list" {
  var roll = roll_of([(300, "Axel*"), (200, "Berta* Bodo Bruno"), (90, "Carl* Carla")])
  roll.rules.minimum = 1
  expect sitting_without(roll, ["Axel", "Berta"]) == "Carla Bodo Carl"
}

test "a list may lend its first substitute if it still fills its own seat" {
  var roll = roll_of([(300, "Axel*"), (200, "Berta* Bodo Bea")])
  roll.rules.minimum = 1
  expect sitting_without(roll, ["Axel", "Berta"]) == "Bodo Bea"
}

test "one list's loan is left alone when another list has to keep its substitute" {
  var roll = roll_of([(400, "Axel* Arne*"), (300, "Bert* Bodo"), (200, "Carla* Chris Curt Cora")])
  roll.rules.minimum = 1
  expect sitting_without(roll, ["Axel", "Arne", "Bert", "Carla"]) == "Chris Curt Bodo Cora"
}

test "two lists both keep their last women for their own seats" {
  var roll = roll_of([(400, "Axel* Arne*"), (300, "Bert* Bea"), (200, "Carl* Carla")])
  roll.rules.minimum = 2
  roll.rules.exhaustion = each(:next_quotient, :listed_order, :leave_empty)
  expect sitting_without(roll, ["Axel", "Arne", "Bert", "Carl"]) == "- - Bea Carla"
}

test "once a list keeps its substitute, it isn't exhausted, so its seat doesn't bear the minimum" {
  var roll = roll_of([
    (300, "Axel*"),
    (400, "Berta* Bodo"),
    (200, "Carl* Chris Carla"),
    (50, "Dirk* Dieter Dora"),
  ])

  roll.rules.minimum = 1
  expect sitting_without(roll, ["Axel", "Berta", "Dirk"]) == "Chris Bodo Carl Dora"
}
