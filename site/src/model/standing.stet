// What each candidate is to the council on a given day, leaving absences aside.
import time { Date }
import ./plan { Plan }
import ./roll { ListId, PersonId, Roll }

// A substitute's number is their turn among those that their list has left.
pub type Standing = member | moved_up | substitute(Int) | gone

pub fn standings(roll: Roll, day: Date) -> Map<PersonId, Standing> {
  in_office = Plan(roll, [], day, []).in_office.bench
  var found = Map<PersonId, Standing>(), waiting = Map<ListId, Int>()
  for person in roll.people {
    found[person.id] = if person.has_left_before(day) {
      :gone
    } else if in_office.has(person.id) {
      if person.is_elected { :member } else { :moved_up }
    } else {
      waiting.get_or_insert(person.list, 0) += 1
      :substitute(waiting[person.list])
    }
  }

  found
}
