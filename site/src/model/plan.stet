// Who sits at a meeting. It's worked out in three layers, each of which starts from the one before:
// those who have moved up for good, those who stand in for the day, and those for a single item.
import json { Json }
import time { Date }
import ./agenda { Item }
import ./bench { Bench, Call, elected_seats }
import ./occasion { Absence, Occasion }
import ./proofs/fairness { is_fair_round }
import ./roll { Departure, Person, PersonId, Roll }

part proofs/lemmas/plan

// A bench, and the calls that made it from the layer before.
pub data Sitting { bench: Bench, calls: List<Call> = [] }

// A plan has its own copy of the roll, so it can be read without the council that it came from.
// `items` goes by the agenda's order, and has none for an item that nobody has to leave.
pub type Plan {
  pub readonly roll: Roll,
  pub readonly in_office: Sitting,
  pub readonly meeting: Sitting,
  pub readonly items: List<Sitting?>,
}
  claim @in_office.bench.seats.size <= @roll.size
  claim @meeting.bench.seats.size == @in_office.bench.seats.size
  claim every item in @items {
    if item is some(it) { it.bench.seats.size == @in_office.bench.seats.size }
  }

pub Plan is Json

pub spec fn can_attend(person: Person, day: Date, absences: [Absence]) -> Bool {
  not (person.departure is some(departure) and departure.last_day < day)
    and not any absence in absences {
      absence.person == person.id and absence.from <= day <= absence.to
    }
}

spec fn Sitting.follows(self, before: Bench, roll: Roll, occasion: Occasion) -> Bool {
  is_fair_round(roll, occasion, before.seats, @bench.seats, @calls)
}

// Whether a fair round on each of these days, in turn, leads from the election to this.
spec fn Sitting.follows_the_election(self, roll: Roll, days: [Date]) -> Bool {
  decreases days.size

  day = days.last() else return @bench.seats == elected_seats(roll) and @calls.is_empty()
  any earlier: Sitting {
    spec known = earlier.calls.size
    earlier.follows_the_election(roll, days[..days.size - 1])
      and known <= @calls.size
      and @calls[..known] == earlier.calls
      and is_fair_round(roll, Occasion { day }, earlier.bench.seats, @bench.seats, @calls[known..])
  }
}

pub fn Plan.new(roll: Roll, absences: [Absence], day: Date, agenda: [Item]) -> Plan {
  claim result.roll == roll.as_of(day) and result.fits(agenda)

  // Every round is fair, and starts from the layer before it.
  claim result.in_office.follows_the_election(result.roll, first_days_gone(result.roll))
  claim result.meeting.follows(result.in_office.bench, result.roll, Occasion { day, absences })
  claim every at, item in agenda {
    if result.items.get(at) is some(some(sitting)) {
      sitting.follows(result.meeting.bench, result.roll, Occasion {
        day,
        absences,
        involved: item.involved,
        away: item.away,
      })
    }
  }

  claim every person in roll.people {
    if result.meeting.bench.has(person.id) { can_attend(person, day, absences) }
  }

  // The excused are just those members who are still in office and have an absence that day.
  claim every person in roll.people {
    result.excuses(person.id)
      == (result.in_office.bench.has(person.id)
        and not person.has_left_before(day)
        and any absence in absences {
          absence.person == person.id and absence.from <= day <= absence.to
        })
  }

  // Nobody sits for an item that concerns them, or that they can't be there for.
  claim every at, item in agenda {
    every person in roll.people {
      if result.bench_for(at).has(person.id) {
        can_attend(person, day, absences)
          and not item.involved.has(person.id)
          and not item.away.has(person.id)
      }
    }
  }

  work_out(roll.as_of(day), absences, day, agenda)
}

fn work_out(roll: Roll, absences: [Absence], day: Date, agenda: [Item]) -> Plan {
  claim every person in roll.people {
    if result.in_office.bench.has(person.id) { not person.has_left_before(day) }
  }

  claim every person in roll.people {
    result.excuses(person.id)
      == (result.in_office.bench.has(person.id)
        and Occasion { day, absences }.obstacle(person) is not none)
  }

  in_office = after_departures(roll)
  meeting = refilled(in_office.bench, roll, Occasion { day, absences })
  items = agenda.map(item => {
    if item.is_for_everyone() { return none }
    some(refilled(meeting.bench, roll, Occasion {
      day,
      absences,
      involved: item.involved,
      away: item.away,
    }))
  })

  Plan { roll, in_office, meeting, items }
}

fn refilled(take bench: Bench, roll: Roll, occasion: Occasion) -> Sitting {
  claim result.follows(old bench, roll, occasion)
  claim every person in roll.people {
    if old bench.has(person.id) and occasion.obstacle(person) is none {
      result.bench.has(person.id)
    }
  }

  claim result.bench.seats.size == old bench.seats.size
  claim every person in roll.people {
    if result.bench.has(person.id) { occasion.obstacle(person) is none }
  }

  calls = bench.refill(roll, occasion)
  Sitting { bench, calls }
}

// Departures are taken in the order in which they happened, since someone who has moved up keeps
// their seat whatever comes later.
fn after_departures(roll: Roll) -> Sitting {
  claim result.bench.seats.size <= roll.size
  claim result.follows_the_election(roll, first_days_gone(roll))
  claim every person in roll.people {
    if person.departure?.last_day.plus_days(1) is not none { not result.bench.has(person.id) }
  }

  days = first_days_gone(roll)
  var sitting = Sitting { bench: Bench.elected(roll) }
  for at, day in days {
    // Each pass adds one round to the chain that starts at the election.
    invariant sitting.follows_the_election(roll, days[..at])
    invariant every person in roll.people {
      if at > 0 and person.has_left_before(days[at - 1]) { not sitting.bench.has(person.id) }
    }

    calls = sitting.bench.refill(roll, Occasion { day })
    sitting.calls.append(calls)
  }

  sitting
}

fn first_days_gone(roll: Roll) -> List<Date> {
  claim every at in 1..result.size { result[at - 1] <= result[at] }
  claim every day: Date {
    result.has(day) == any person in roll.people { person.departure?.last_day.plus_days(1) == day }
  }

  roll.people.filter_map(person => person.departure?.last_day.plus_days(1)).sorted()
}

// Whether this could be a plan for that agenda. It has a sitting for just those items that someone
// has to leave, and none of those people is in it.
pub fn Plan.fits(self, agenda: [Item]) -> Bool {
  claim result == (@items.size == agenda.size and every at, item in agenda { @fits_item(at, item) })

  if @items.size != agenda.size { return false }
  for at, item in agenda {
    if not @fits_item(at, item) { return false }
  }

  true
}

fn Plan.fits_item(self, at: Size, item: Item) -> Bool {
  some(some(sitting)) = @items.get(at) else return item.is_for_everyone()
  not item.is_for_everyone()
    and not @roll.people.any(person => item.leaves_out(person.id) and sitting.bench.has(person.id))
}

// Who sits for the item at this position, or for the meeting as a whole if it's none.
pub fn Plan.bench_for(self, item: Size?) -> Bench {
  // Attendance never exceeds the council's size.
  claim result.seats_filled() <= @roll.size
  claim if item is none { result == @meeting.bench }
  claim every at, sitting in @items {
    if item == at { result == (sitting else @meeting).bench }
  }

  if item is some(at) and @items.get(at) is some(some(sitting)) {
    sitting.bench
  } else {
    @meeting.bench
  }
}

// The bench for each item, or just the meeting's while there's no agenda.
pub fn Plan.benches(self) -> List<Bench> {
  if @items.is_empty() {
    [@meeting.bench]
  } else {
    List.filled_by(@items.size, at => @bench_for(at))
  }
}

// Everyone who sits at some point.
pub fn Plan.attendees(self) -> List<Person> {
  claim every person in @roll.people {
    result.has(person)
      == if @items.is_empty() {
        @meeting.bench.has(person.id)
      } else {
        any at in 0..@items.size { @bench_for(at).has(person.id) }
      }
  }

  benches = @benches()
  @roll.people.filter(person => benches.any(bench => bench.has(person.id)))
}

// The positions of the items that someone sits for.
pub fn Plan.items_for(self, person: PersonId) -> List<Size> {
  claim every at: Size {
    result.has(at) == (at < @items.size and @bench_for(at).has(person))
  }

  List.filled_by(@items.size, at => Size(at)).filter(at => @bench_for(at).has(person))
}

// Whether someone is due an invitation.
pub fn Plan.invites(self, person: PersonId) -> Bool {
  claim result == any attendee in @attendees() { attendee.id == person }

  @roll.person(person) is not none
    and if @items.is_empty() {
      @meeting.bench.has(person)
    } else {
      not @items_for(person).is_empty()
    }
}

pub fn Plan.substitutes(self) -> List<Person> {
  @attendees().filter(person => not @in_office.bench.has(person.id))
}

// Whether this is a member who has no seat for the day, which only an absence brings about.
pub fn Plan.excuses(self, person: PersonId) -> Bool {
  not @meeting.bench.has(person)
    and @in_office.bench.has(person)
    and @roll.person(person) is not none
    and not @invites(person)
}

pub fn Plan.excused(self) -> List<Person> {
  claim every person in @roll.people { result.has(person) == @excuses(person.id) }

  @roll.people.filter(person => @excuses(person.id))
}

// Who has this member's seat for the item, by the plan.
pub fn Plan.holder_for(self, member: PersonId, item: Size?) -> PersonId? {
  seat = try @in_office.bench.seats.find_where(it => it.holder == member)
  @bench_for(item).seats[seat].holder
}

// The calls that were made for this item alone.
pub fn Plan.calls_for(self, item: Size?) -> List<Call> {
  claim every at, sitting in @items {
    if item == at and sitting is some(it) { result == it.calls }
  }

  if item is some(at) and @items.get(at) is some(some(sitting)) { sitting.calls } else { [] }
}

// Whom `holder` stands in for in this seat. It's none if the seat is their own.
pub fn Plan.replaced_by(self, holder: PersonId?, seat: Size) -> PersonId? {
  for_the_day = @meeting.bench.seats.get(seat)?.holder
  for_good = @in_office.bench.seats.get(seat)?.holder
  if holder != for_the_day { for_the_day } else if holder != for_good { for_good } else { none }
}

// The same for whichever seat someone has for this item. It's also none if they have none.
pub fn Plan.replaced_at(self, person: PersonId, item: Size?) -> PersonId? {
  @replaced_by(person, try @bench_for(item).seats.find_where(seat => seat.holder == person))
}

// At least half of the council has to take part, by § 33 (2) BetrVG.
pub fn Plan.quorum(self) -> Size { @roll.size.ceil_div(2) }
