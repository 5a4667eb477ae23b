// Short ways to write a council in a test.
import json
import time { Date, TimeOfDay }
import ./agenda { Item, Notice }
import ./bench { Bench }
import ./council { Council, unsaved }
import ./meetings { MeetingId }
import ./occasion { Absence }
import ./roll { Departure, Details, ListId, PersonId, Roll, SeatCount }
import ./roll_call { Answer, Answers, Reply }

pub fn march(day: Int) -> Date { Date.of(2027, 3, day) else panic("March has no such day") }

pub fn february(day: Int) -> Date { Date.of(2027, 2, day) else panic("February has no such day") }

// Each list is its votes and its candidates, as in (300, "Anna* Bert Carla"), and they're named A,
// B and so on. A star marks an elected member, and a name that ends in "a" is a woman's.
pub fn roll_of(lists: [(Size, Str)]) -> Roll {
  stars = lists.sum(((_, names)) => names.bytes.count(byte => byte == '*'))
  var roll = Roll(SeatCount.of(stars) else 1)
  for index, (votes, names) in lists {
    list = roll.add_list("ABCDEFGH"[index..index + 1], votes)
    for word in names.words() {
      name = word.replace("*", "")
      details = Details { name, gender: if name.ends_with("a") { :woman } else { :man } }

      id = roll.add_person(list, details)
      roll.set_elected(id, word.ends_with("*"))
    }
  }

  roll
}

pub fn id_of(roll: Roll, name: Str) -> PersonId {
  roll.people.first_where(person => person.details.name == name)?.id else panic("no such name")
}

pub fn resign(edit roll: Roll, name: Str, last_day: Date) {
  id = id_of(roll, name)
  roll.set_departure(id, Departure { how: :resigned, last_day })
}

pub fn list_of(roll: Roll, name: Str) -> ListId {
  roll.lists.first_where(list => list.name == name)?.id else panic("no such list")
}

pub fn name_of(roll: Roll, id: PersonId) -> Text {
  person = roll.person(id) else panic("no such id")
  person.details.name
}

// The names on a bench, with a dash for an empty seat.
pub fn sitting_names(roll: Roll, bench: Bench) -> Text {
  bench.seats.map(seat => seat.holder.map(id => name_of(roll, id)) else "-").join(" ")
}

pub fn ill(roll: Roll, name: Str, day: Date) -> Absence {
  Absence { id: 0, person: id_of(roll, name), excuse: :illness, from: day, to: day }
}

pub fn notice_for(day: Date) -> Notice {
  start = TimeOfDay { hour: 9, minute: 5, second: 0, ms: 0 }
  Notice { title: "Regular meeting", day, start, place: "Room 2" }
}

// Each of `missed` is someone who came, and the numbers of the items that they missed.
pub fn answers_of(
  roll: Roll,
  replies: [(Str, Reply)],
  missed: [(Str, List<Size>)] = [],
) -> Answers {
  var answers = Map.of(replies, ((name, reply)) => (id_of(roll, name), Answer { reply }))
  for (name, numbers) in missed {
    answers.get_or_insert(id_of(roll, name), Answer {}).missed = numbers.map(number => number - 1)
  }

  answers
}

// The id of the meeting in `werk_nord`.
pub const todays_meeting = 1

// Its meeting is on March 1 and has three items. Arne sits for Anton, who is on holiday, and Bea
// for Berta in item 2.
pub fn werk_nord(is_invited: Bool = true) -> Council {
  var roll = roll_of([(150, "Anna* Axel* Anton* Arne Alma"), (110, "Bert* Berta* Bodo Bea")])
  roll.rules.minimum = 2
  var council = Council("Werk Nord", roll)
  council.save_absence(Absence { ..ill(roll, "Anton", march(1)), excuse: :holiday })
  id = add_meeting(edit council, march(1), [[], ["Berta"], []])
  if is_invited {
    for mailing in copy council.mailings(council.meetings.all[id]) {
      council.meetings.mark_sent(id, mailing)
    }
  }

  council
}

// The meeting has been held. Axel didn't come, Anna missed items 2 and 3, and Bert missed item 3.
pub fn thinly_attended() -> Council {
  var council = werk_nord()
  answers = answers_of(council.roll, [("Axel", :did_not_come)], [("Anna", [2, 3]), ("Bert", [3])])
  council.hold(todays_meeting, march(1), answers: answers)
  council
}

// Its only meeting is on this day, and has one item, which concerns those in `involved`.
pub fn with_one_item(roll: Roll, day: Date, involved: [Str] = [], absent: [Str] = []) -> Council {
  var council = Council("Works", roll)
  for name in absent { fall_ill(edit council, name, day) }
  _ = add_meeting(edit council, day, [involved])
  council
}

// Each item is given as the names of those whom it concerns.
pub fn add_meeting(edit council: Council, day: Date, items: [List<Str>]) -> MeetingId {
  id = council.meetings.add(notice_for(day))
  for at, names in items {
    involved = names.map(name => id_of(council.roll, name))
    council.meetings.save_item(id, Item { id: unsaved, title: "Topic {at + 1}", involved })
  }

  id
}

// A second meeting on March 1, at 14:00, with no place and no agenda.
pub fn add_bare_meeting(edit council: Council) -> MeetingId {
  start = TimeOfDay { hour: 14, minute: 0, second: 0, ms: 0 }
  council.meetings.add(Notice { title: "Special meeting", day: march(1), start })
}

// Enters someone as personally involved in the item with this number, at today's meeting.
pub fn involve(edit council: Council, name: Str, number: Size) {
  var item = copy council.meetings.all[todays_meeting].items[number - 1]
  item.involved.push(id_of(council.roll, name))
  council.meetings.save_item(todays_meeting, item)
}

pub fn fall_ill(edit council: Council, name: Str, day: Date) {
  illness = ill(council.roll, name, day)
  council.save_absence(illness)
}

// Whether this council's backup can still be read once a part of its text has been replaced.
pub fn is_read_after_edit(council: Council, part: Str, replacement: Str) -> Bool {
  backup = json.encode(council)
  if not backup.contains(part) { panic("the backup has no such part") }
  json.try_decode<Council>(backup.replace(part, replacement)) is not none
}
