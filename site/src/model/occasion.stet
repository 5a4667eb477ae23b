// What keeps someone from sitting on a given day, or for a given agenda item.
import time { Date }
import ./roll { Departure, Person, PersonId }

pub table Excuse | label: Str {
  holiday        | "Holiday"
  illness        | "Illness"
  training       | "Training"
  business_trip  | "Business trip"
  parental_leave | "Parental leave"
  other          | "Other reason"
}

// Both days are part of the absence.
pub data Absence { key id: Int, person: PersonId, excuse: Excuse, from: Date, to: Date }
  where from <= to

pub fn Absence.covers(self, day: Date) -> Bool { @from <= day <= @to }

pub type Obstacle = left(Departure) | absent(Absence) | involved | away

// `involved` and `away` are empty unless this is one agenda item.
pub data Occasion {
  day: Date,
  absences: [Absence] = [],
  involved: List<PersonId> = [],
  away: List<PersonId> = [],
}

// Whether the secretary has entered this obstacle for this person, and it applies here.
pub spec fn Occasion.records(self, person: Person, obstacle: Obstacle) -> Bool {
  match obstacle {
    :left(departure) => person.departure == departure and departure.last_day < @day
    :absent(absence) =>
      @absences.has(absence) and absence.person == person.id and absence.from <= @day <= absence.to
    :involved => @involved.has(person.id)
    :away => @away.has(person.id)
  }
}

pub fn Occasion.obstacle(self, person: Person) -> Obstacle? {
  claim if result is some(obstacle) { @records(person, obstacle) }
  claim if result is none {
    every obstacle: Obstacle { not @records(person, obstacle) }
  }

  if person.departure is some(departure) and person.has_left_before(@day) {
    return :left(departure)
  }

  if @absences.first_where(it => it.person == person.id and it.covers(@day)) is some(absence) {
    return :absent(absence)
  }

  if @involved.has(person.id) { return :involved }
  if @away.has(person.id) { return :away }
  none
}
