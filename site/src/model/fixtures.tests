// Short ways to write a council in a test.
import time { Date, TimeOfDay }
import ./agenda { Notice }
import ./bench { Bench }
import ./occasion { Absence }
import ./roll { Departure, Details, ListId, PersonId, Roll, SeatCount }

pub fn march(day: Int) -> Date { Date.of(2027, 3, day) else panic("March has no such day") }

// Each list is its votes and its candidates, as in (300, "Anna* Bert Carla"), and they're named A,
// B and so on. A star marks an elected member, and a name that ends in "a" is a woman's.
pub fn roll_of(lists: [(Size, Str)]) -> Roll {
  stars = lists.sum(((_, names)) => names.bytes.count(byte => byte == '*'))
  var roll = Roll(SeatCount.of(stars) else 1)
  for index, (votes, names) in lists {
    list = roll.add_list("ABCDEFGH"[index..index + 1], votes)
    for word in names.words() {
      name = word.replace("*", "")
      details = Details { name, gender: if name.ends_with("a") { :woman } else { :man } }

      id = roll.add_person(list, details)
      roll.set_elected(id, word.ends_with("*"))
    }
  }

  roll
}

pub fn id_of(roll: Roll, name: Str) -> PersonId {
  roll.people.first_where(person => person.details.name == name)?.id else panic("no such name")
}

pub fn resign(edit roll: Roll, name: Str, last_day: Date) {
  id = id_of(roll, name)
  roll.set_departure(id, Departure { how: :resigned, last_day })
}

pub fn list_of(roll: Roll, name: Str) -> ListId {
  roll.lists.first_where(list => list.name == name)?.id else panic("no such list")
}

pub fn name_of(roll: Roll, id: PersonId) -> Text {
  person = roll.person(id) else panic("no such id")
  person.details.name
}

// The names on a bench, with a dash for an empty seat.
pub fn sitting_names(roll: Roll, bench: Bench) -> Text {
  bench.seats.map(seat => seat.holder.map(id => name_of(roll, id)) else "-").join(" ")
}

pub fn ill(roll: Roll, name: Str, day: Date) -> Absence {
  Absence { id: 0, person: id_of(roll, name), excuse: :illness, from: day, to: day }
}

pub fn notice_for(day: Date) -> Notice {
  start = TimeOfDay { hour: 9, minute: 5, second: 0, ms: 0 }
  Notice { title: "Regular meeting", day, start, place: "Room 2" }
}
