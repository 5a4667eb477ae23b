import ./fixtures { id_of, march, resign, roll_of }

fn names(roll: Roll) -> Text { roll.people.map(person => person.details.name).join(" ") }

test "no more members are elected than there are seats" {
  var roll = roll_of([(10, "Anna* Bert* Carl")])
  (anna, carl) = (id_of(roll, "Anna"), id_of(roll, "Carl"))
  expect roll.set_elected(carl, true) fails :council_full
  expect roll.resize(1) fails :fewer_seats_than_members
  roll.set_elected(anna, true)
  roll.resize(3)
  roll.set_elected(carl, true)
  expect roll.elected_count() == 3
}

test "nobody is entered twice, even on another list or in another spelling" {
  var roll = roll_of([(10, "Jörg*"), (5, "Bert")])
  (other_list, bert) = (roll.lists[1].id, id_of(roll, "Bert"))
  twin = Details { name: "JÖRG", gender: :man }
  expect roll.add_person(other_list, twin) fails :name_taken("Jörg")
  expect roll.correct_person(bert, twin) fails :name_taken("Jörg")
  expect roll.add_person(other_list, Details { name: " ", gender: :man }) fails :blank_name
  roll.correct_person(bert, Details { name: "BERT", gender: :man })
  expect names(roll) == "Jörg BERT"
}

test "a candidate moves before another, or to the end" {
  var roll = roll_of([(10, "Anna* Bert Carl")])
  (anna, bert, carl) = (id_of(roll, "Anna"), id_of(roll, "Bert"), id_of(roll, "Carl"))
  roll.move_person(carl, bert)
  expect names(roll) == "Anna Carl Bert"
  roll.move_person(anna, none)
  expect names(roll) == "Carl Bert Anna"
}

test "ordering by votes puts the most first, and keeps the order of a tie" {
  var roll = roll_of([(10, "Anna Bert Carl Dirk")])
  for (name, votes) in [("Bert", 7), ("Carl", 9), ("Dirk", 7)] {
    id = id_of(roll, name)
    roll.correct_person(id, Details { name, gender: :man, votes })
  }

  list = roll.lists[0].id
  roll.order_by_votes(list + 1)
  expect names(roll) == "Anna Bert Carl Dirk" and not roll.is_in_vote_order(list)
  roll.order_by_votes(list)
  expect names(roll) == "Carl Bert Dirk Anna" and roll.is_in_vote_order(list)
}

test "a list can only be removed once it's empty" {
  var roll = roll_of([(10, "Anna*")])
  (list, anna) = (roll.lists[0].id, id_of(roll, "Anna"))
  expect roll.remove_list(list) fails :list_has_candidates
  roll.remove_person(anna)
  roll.remove_list(list)
  expect roll.lists.is_empty()
}

test "someone is still in office on their last day" {
  var roll = roll_of([(10, "Anna*")])
  resign(edit roll, "Anna", march(9))
  expect not roll.people[0].has_left_before(march(9))
  expect roll.people[0].has_left_before(march(10))
}

test "a saved roll with more members than seats isn't read" {
  saved = json.encode(roll_of([(10, "Anna* Bert*")]))
  expect json.try_decode<Roll>(saved) is not none
  expect json.try_decode<Roll>(saved.replace(`"size":2`, `"size":1`)) is none
}
