// That a departure on or after a meeting's day leaves the meeting's plan as it was.
part of plan

// Nothing calls this, and it's only here for its claim.
pub fn ignores_later_departure(
  take roll: Roll,
  id: PersonId,
  departure: Departure,
  absences: [Absence],
  day: Date,
  agenda: [Item],
) -> Bool {
  require day <= departure.last_day
  require every person in roll.people { person.id != id or not person.has_left_before(day) }
  claim if succeeds { result }

  before = Plan(roll, absences, day, agenda)
  roll.set_departure(id, departure)
  Plan(roll, absences, day, agenda) == before
}
