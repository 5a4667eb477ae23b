// A made-up council for the first visit. Its next meeting shows each of the rules at work.
import time { Date, TimeOfDay }
import ./agenda { Item, Notice }
import ./council { Council, unsaved }
import ./meetings { MeetingId }
import ./occasion { Absence, Excuse }
import ./roll { Departure, Details, PersonId, Roll }
import ./rules { Gender }

pub fn example_council(today: Date) -> Council {
  build(today) catch _ { panic("the example breaks a rule") }
}

fn build(today: Date) -> Council {
  // The council meets on Thursdays, and every day here is counted from next week's.
  thursday = shift(today.monday(), 10)
  var council = Council("Hansa Pumpenwerke", example_roll())

  add_absence(edit council, "Katrin Schubert", :illness, shift(thursday, -29), days: 3)
  past = add_meeting(edit council, shift(thursday, -28), [
    ("Overtime in assembly", none),
    ("Canteen prices", none),
  ])
  council.hold(past, today)

  leaver = id_of(council.roll, "Jörg Albrecht")
  council.roll.set_departure(leaver, Departure { how: :resigned, last_day: shift(thursday, -20) })

  add_absence(edit council, "Jens Peters", :parental_leave, shift(thursday, -17), days: 61)
  add_absence(edit council, "Sabine Vogt", :holiday, shift(thursday, -3), days: 12)
  add_absence(edit council, "Daniel Okafor", :training, shift(thursday, -2), days: 4)
  add_absence(edit council, "Michael Franke", :business_trip, shift(thursday, -1), days: 2)
  add_absence(edit council, "Andreas Roth", :holiday, shift(thursday, 11), days: 5)

  add_meeting(edit council, thursday, [
    ("Minutes of the last meeting", none),
    ("New shift plan for the foundry", none),
    ("Transfer of Piotr Nowak", "Piotr Nowak"),
    ("Regrading of Petra Lindner", "Petra Lindner"),
    ("Preparing the works meeting", none),
  ])
  add_meeting(edit council, shift(thursday, 14), [("Agreement on mobile work", none)])
  council
}

fn example_roll() -> Roll {
  var roll = Roll(9)
  roll.rules.minimum = 3
  add_list(edit roll, "Gemeinsam stark", 148, 5, [
    ("Petra Lindner", :woman), ("Murat Yilmaz", :man), ("Stefan Krüger", :man),
    ("Sabine Vogt", :woman), ("Jörg Albrecht", :man), ("Thomas Berger", :man),
    ("Daniel Okafor", :man), ("Klaus Neumann", :man), ("Aylin Demir", :woman),
    ("Monika Haas", :woman),
  ])
  add_list(edit roll, "Offene Liste", 101, 3, [
    ("Andreas Roth", :man), ("Katrin Schubert", :woman), ("Piotr Nowak", :man),
    ("Felix Brandt", :man), ("Lena Hoffmann", :woman), ("Uwe Seidel", :man),
  ])
  add_list(edit roll, "Außendienst", 41, 1, [("Michael Franke", :man), ("Jens Peters", :man)])
  roll
}

fn add_list(
  edit roll: Roll,
  list_name: Str,
  votes: Size,
  seats: Size,
  candidates: [(Str, Gender)],
) {
  list = roll.add_list(list_name, votes)
  for place, (name, gender) in candidates {
    mailbox = name.lower_ascii().replace(" ", ".").replace("ö", "oe").replace("ü", "ue")
    id = roll.add_person(list, Details { name, gender, email: "{mailbox}@example.org" })
    roll.set_elected(id, place < seats)
  }
}

fn add_absence(edit council: Council, name: Str, excuse: Excuse, from: Date, days: Int = 1) {
  person = id_of(council.roll, name)
  council.save_absence(Absence { id: unsaved, person, excuse, from, to: shift(from, days - 1) })
}

// Each item is its title, and the name of anyone whom it concerns.
fn add_meeting(edit council: Council, day: Date, items: [(Str, Str?)]) -> ignorable MeetingId {
  start = TimeOfDay { hour: 9, minute: 30, second: 0, ms: 0 }
  id = council.meetings.add(Notice { title: "Regular meeting", day, start, place: "Room 2.14" })
  for (title, concerns) in items {
    var item = Item { id: unsaved, title }
    if concerns is some(name) { item.involved.push(id_of(council.roll, name)) }
    council.meetings.save_item(id, item)
  }

  id
}

fn id_of(roll: Roll, name: Str) -> PersonId {
  roll.people.first_where(person => person.details.name == name)?.id else panic("no such name")
}

fn shift(day: Date, days: Int) -> Date { day.plus_days(days) else panic("the clock is far off") }
