import ./fixtures { id_of, list_of, march, name_of, roll_of }

fn two_lists() -> Roll {
  roll_of([(200, "Anna* Axel Arne Alma"), (100, "Bert* Bodo Bea")])
}

// Fills a seat of list A while the people in `away` can't sit, and names who's called and skipped.
fn outcome(roll: Roll, away: [Str], needs_minority: Bool) -> Text {
  occasion = Occasion { day: march(9), away: away.map(name => id_of(roll, name)) }
  choice = choose(roll, occasion, [], Vacancy { list: list_of(roll, "A"), needs_minority })
  skips = choice.passed_over.map(skip => {
    why = if skip.reason == :gender_minimum { "gender" } else { "unable" }
    "{name_of(roll, skip.person)} {why}"
  })

  "{choice.called?.details.name else "nobody"} ({skips.join(", ")})"
}

test "the first free candidate of the seat's list is called" {
  expect outcome(two_lists(), [], false) == "Axel ()"
  expect outcome(two_lists(), ["Axel"], false) == "Arne (Axel unable)"
}

test "the minimum passes over men, and may go on to another list" {
  expect outcome(two_lists(), ["Arne"], true) == "Alma (Axel gender, Arne unable)"
  expect outcome(two_lists(), ["Alma"], true)
    == "Bea (Axel gender, Arne gender, Alma unable, Bodo gender)"
}

test "nobody is passed over for a minimum that can't be helped" {
  var roll = two_lists()
  expect outcome(roll, ["Alma", "Bea"], true) == "Axel ()"
  roll.rules.minimum_crosses_lists = false
  expect outcome(roll, ["Alma"], true) == "Axel ()"
}

test "an exhausted list borrows, and the minimum applies on the list that lends" {
  var roll = two_lists()
  roll.rules.minimum_crosses_lists = false
  (away, skipped) = (["Axel", "Arne", "Alma"], "Axel unable, Arne unable, Alma unable")
  expect outcome(roll, away, false) == "Bodo ({skipped})"
  expect outcome(roll, away, true) == "Bea ({skipped}, Bodo gender)"
}

test "if the rules leave an exhausted seat empty, only the minimum can fill it" {
  var roll = two_lists()
  roll.rules.exhaustion = :leave_empty
  (away, skipped) = (["Axel", "Arne", "Alma"], "Axel unable, Arne unable, Alma unable")
  expect outcome(roll, away, false) == "nobody ({skipped})"
  expect outcome(roll, away, true) == "Bea ({skipped}, Bodo gender)"
  roll.rules.minimum_crosses_lists = false
  expect outcome(roll, away, true) == "nobody ({skipped})"
}
