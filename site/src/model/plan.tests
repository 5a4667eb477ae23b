import ./fixtures { id_of, ill, march, resign, roll_of, sitting_names }

fn council() -> Roll {
  roll_of([(200, "Anna* Axel* Arne Alma Anton"), (100, "Bert* Bea Bodo")])
}

fn names(plan: Plan, item: Size?) -> Text { sitting_names(plan.roll, plan.bench_for(item)) }

fn item_about(roll: Roll, people: [Str]) -> Item {
  Item { id: 0, title: "Transfer", involved: people.map(name => id_of(roll, name)) }
}

test "a member who is involved is replaced for that item alone" {
  roll = council()
  plan = Plan(roll, [], march(9), [item_about(roll, ["Bert"]), item_about(roll, [])])
  expect names(plan, none) == "Anna Axel Bert"
  expect names(plan, 0) == "Anna Axel Bea"
  expect names(plan, 1) == "Anna Axel Bert"
}

test "a substitute who is involved neither stays for the item nor is called for it" {
  roll = council()
  plan = Plan(roll, [ill(roll, "Axel", march(9))], march(9), [item_about(roll, ["Arne", "Alma"])])
  expect names(plan, none) == "Anna Arne Bert"
  expect names(plan, 0) == "Anna Anton Bert"
}

test "a substitute who is absent isn't called for an item" {
  roll = council()
  plan = Plan(roll, [ill(roll, "Bea", march(9))], march(9), [item_about(roll, ["Bert"])])
  expect names(plan, 0) == "Anna Axel Bodo"
}

test "a successor moves up for good even while absent, and then has a substitute too" {
  var roll = council()
  resign(edit roll, "Axel", march(8))
  plan = Plan(roll, [ill(roll, "Arne", march(9))], march(9), [])
  expect sitting_names(roll, plan.in_office.bench) == "Anna Arne Bert"
  expect names(plan, none) == "Anna Alma Bert"
}

test "someone who moved up for the minimum stays once it's met without her" {
  var roll = council()
  roll.rules.minimum = 1
  resign(edit roll, "Bert", march(5))
  resign(edit roll, "Anna", march(1))
  expect names(Plan(roll, [], march(9), []), none) == "Alma Axel Bea"
}

test "a successor who resigns is succeeded in turn" {
  var roll = council()
  resign(edit roll, "Bert", march(1))
  resign(edit roll, "Bea", march(5))
  expect names(Plan(roll, [], march(5), []), none) == "Anna Axel Bea"
  expect names(Plan(roll, [], march(6), []), none) == "Anna Axel Bodo"
}

test "a resignation on or after a meeting's day leaves its plan alone" (one: Date, other: Date) {
  var roll = council()
  (day, last_day) = if one < other { (one, other) } else { (other, one) }
  before = Plan(roll, [], day, [])
  resign(edit roll, "Anna", last_day)
  expect Plan(roll, [], day, []) == before
}

test "the quorum is half of the seats, rounded up" {
  expect Plan(Roll(9), [], march(9), []).quorum() == 5
  expect Plan(Roll(4), [], march(9), []).quorum() == 2
}
