// Who is at the table. For a planned meeting that's everyone who has a seat, and for a held one
// it's those of them who were present.
import ./plan { Plan }
import ./roll { Person, PersonId }
import ./roll_call { Reply, RollCall }

// `roll_call` is none until the meeting is held. Throughout, `item` is a position in the agenda, or
// none for the meeting as a whole.
pub data Turnout { plan: Plan, roll_call: RollCall? }

pub fn Turnout.is_held(self) -> Bool { @roll_call is not none }

pub fn Turnout.reply(self, person: PersonId) -> Reply {
  @roll_call?.answer(@plan, person).reply else :present
}

pub fn Turnout.has(self, person: PersonId, item: Size?) -> Bool {
  claim if @roll_call is some(roll_call) {
    result == was_present(@plan, roll_call, person, item)
  } else {
    result == @plan.bench_for(item).has(person)
  }

  @plan.bench_for(item).has(person) and @takes_seat(person, item)
}

// The same, for someone who is known to have a seat.
fn Turnout.takes_seat(self, person: PersonId, item: Size?) -> Bool {
  answer = @roll_call?.answer(@plan, person) else return true
  answer.reply == :present
    and if item is some(at) { not answer.missed.has(at) } else { @plan.invites(person) }
}

// The record seats them for it, and their latest answer has them there. Someone who holds a seat
// for the day but sits for no item is in no roll call, and so wasn't at the meeting as a whole.
pub spec fn was_present(plan: Plan, roll_call: RollCall, person: PersonId, item: Size?) -> Bool {
  spec answer = roll_call.answer(plan, person)
  plan.bench_for(item).has(person)
    and answer.reply == :present
    and (every at in answer.missed { item != at })
    and (item is not none or plan.invites(person))
}

pub fn Turnout.count(self, item: Size?) -> Size {
  claim if @roll_call is some(roll_call) {
    result == @plan.bench_for(item).seats
      .count(seat => seat.holder is some(id) and was_present(@plan, roll_call, id, item))
  } else {
    result == @plan.bench_for(item).attendance()
  }

  claim result <= @plan.bench_for(item).attendance() and result <= @plan.roll.size

  @plan.bench_for(item).seats.count(seat => seat.holder is some(id) and @takes_seat(id, item))
}

pub fn Turnout.minority_count(self, item: Size?) -> Size {
  claim result <= @count(item)
  claim result == @plan.bench_for(item).seats.count(
    seat => seat.holder is some(id)
      and @has(id, item)
      and @plan.roll.person(id)?.details.gender == @plan.roll.rules.minority
  )

  @plan.bench_for(item).seats.count(
    seat => seat.holder is some(id) and @takes_seat(id, item) and @plan.roll.counts_for_minimum(id)
  )
}

pub fn Turnout.has_quorum(self, item: Size?) -> Bool {
  claim result == (2 * @count(item) >= @plan.roll.size)

  @count(item) >= @plan.quorum()
}

// Whether some item has no quorum, or the meeting itself while there's no agenda.
pub fn Turnout.ever_lacks_quorum(self) -> Bool {
  if @plan.items.is_empty() { return not @has_quorum(none) }
  any at in 0..@plan.items.size { not @has_quorum(at) }
}

// The positions of the items that someone is there for.
pub fn Turnout.items_for(self, person: PersonId) -> List<Size> {
  claim every at: Size {
    result.has(at) == (at < @plan.items.size and @has(person, at))
  }

  @plan.items_for(person).filter(at => @has(person, at))
}

// Those of the plan's substitutes who come at all.
pub fn Turnout.substitutes(self) -> List<Person> {
  claim every person: Person {
    result.has(person)
      == (@plan.roll.people.has(person)
        and @plan.invites(person.id)
        and not @plan.in_office.bench.has(person.id)
        and @reply(person.id) == :present)
  }

  @plan.substitutes().filter(person => @reply(person.id) == :present)
}
