// Who is at the table. For a planned meeting that's everyone who has a seat, and for a held one
// it's those of them who were present, and the excused members who came after all.
import ./agenda { Item }
import ./figure { Figure }
import ./line { Seat }
import ./plan { Plan }
import ./roll { Person, PersonId }
import ./roll_call { Answer, Reply, RollCall, may_sit_for, items_open_to }

// `roll_call` is none until the meeting is held. Throughout, `item` is a position in the agenda, or
// none for the meeting as a whole.
pub data Turnout { plan: Plan, agenda: List<Item>, roll_call: RollCall? }

pub fn Turnout.is_held(self) -> Bool { @roll_call is not none }

pub fn Turnout.reply(self, person: PersonId) -> Reply {
  @roll_call?.answer(@plan, person).reply else :present
}

pub fn Turnout.came_after_all(self, person: PersonId) -> Bool {
  claim result == (@reply(person) == :came_after_all)

  @roll_call?.given(person)?.reply == :came_after_all
}

// Whether someone is there for any of the meeting, in any seat.
pub fn Turnout.is_there_at_all(self, person: PersonId) -> Bool {
  @came_after_all(person) or (@reply(person) == :present and @plan.invites(person))
}

// Whether someone counts for this item. For the meeting as a whole, that leaves out a substitute
// for single items.
pub fn Turnout.is_there_for(self, person: PersonId, item: Size?) -> Bool {
  claim if @roll_call is some(roll_call) {
    result == was_present(@plan, @agenda, roll_call, person, item)
  } else {
    result == @plan.bench_for(item).has(person)
  }

  // A substitute who wasn't needed never counts as present.
  claim if @reply(person) == :not_needed { not result and not @is_there_at_all(person) }

  // An excused member only counts if their latest answer says that they came, and not for an item
  // that they missed.
  claim if result and @plan.in_office.bench.has(person) and not @plan.bench_for(item).has(person) {
    @roll_call?.answer(@plan, person) is some(answer)
      and answer.reply == :came_after_all
      and every at in answer.missed { item != at }
  }

  (@plan.bench_for(item).has(person) or @came_after_all(person))
    and @is_holder_there_for(person, item)
}

// The same, for someone who is known to be in `seats`, which saves a count from searching them.
fn Turnout.is_holder_there_for(self, person: PersonId, item: Size?) -> Bool {
  roll_call = @roll_call else return true
  answer = roll_call.given(person) else Answer {}
  if answer.reply == :came_after_all {
    return @plan.excuses(person)
      and may_sit_for(@plan, @agenda, person, item)
      and answer.covers(item)
  }

  answer.reply == :present
    and if item is some(at) { not answer.missed.has(at) } else { @plan.invites(person) }
}

// The record seats them for it, and their latest answer has them there. Someone who holds a seat
// for the day but sits for no item is in no roll call, and so wasn't at the meeting as a whole.
pub spec fn was_present(
  plan: Plan,
  agenda: [Item],
  roll_call: RollCall,
  person: PersonId,
  item: Size?,
) -> Bool {
  spec answer = roll_call.answer(plan, person)
  (every at in answer.missed { item != at })
    and if plan.excuses(person) {
      answer.reply == :came_after_all and every at, it in agenda {
        item != at or not (it.involved.has(person) or it.away.has(person))
      }
    } else {
      answer.reply == :present
        and plan.bench_for(item).has(person)
        and (item is not none or plan.invites(person))
    }
}

// The plan's seats for this item, with the members who came after all back in their own.
pub fn Turnout.seats(self, item: Size?) -> List<Seat> {
  spec planned = @plan.bench_for(item).seats
  claim result.size == planned.size and every at, seat in result {
    seat == planned[at]
      or seat.holder is some(id)
        and @came_after_all(id)
        and @plan.in_office.bench.seats[at].holder == id
  }

  // Nobody who is there fills two seats.
  claim every i, a in result {
    every j, b in result {
      i == j or a.holder != b.holder or not (a.holder is some(id) and @is_there_for(id, item))
    }
  }

  // Everyone who is there has a seat, unless its member came after all and is there too.
  claim every person: PersonId {
    if @is_there_for(person, item) {
      any at, seat in result {
        seat.holder == person
          or planned[at].holder == person
            and seat.holder is some(id)
            and @is_there_for(id, item)
            and @plan.excuses(id)
      }
    }
  }

  (called, own) = (@plan.bench_for(item).seats, @plan.in_office.bench.seats)
  List.filled_by(
    called.size,
    at => if own[at].holder is some(member)
        and @shows_member_in_seat(member, called[at].holder, item) {
      Seat { ..called[at], holder: member }
    } else {
      called[at]
    },
  )
}

// In a roll call that can be saved, that exception never applies to an item or to a meeting with no
// agenda.
pub proof fn seats_everyone_present(turnout: Turnout, person: PersonId, item: Size?) {
  require turnout.roll_call is some(roll_call)
    and not roll_call.shares_a_seat(turnout.plan, turnout.agenda)
  require if item is some(at) {
    at < turnout.plan.items.size
  } else {
    turnout.plan.items.is_empty()
  }

  claim if turnout.is_there_for(person, item) {
    any seat in turnout.seats(item) { seat.holder == person }
  }

  spec plan = turnout.plan
  spec roll_call = turnout.roll_call else RollCall {}
  prove every member in plan.excused() { not roll_call.has_rival(plan, turnout.agenda, member.id) }
  prove every member in plan.excused() {
    roll_call.rival(plan, turnout.agenda, member.id, item) is none
  } by {
    cases item is none
  }

  prove every member in plan.roll.people {
    if plan.excuses(member.id) {
      roll_call.rival(plan, turnout.agenda, member.id, item) is none
    }
  }

  prove every at, seat in plan.in_office.bench.seats {
    if seat.holder is some(member) {
      plan.holder_for(member, item) == plan.bench_for(item).seats[at].holder
    }
  }

  prove every at, seat in plan.in_office.bench.seats {
    if seat.holder is some(member) and plan.excuses(member) and turnout.is_there_for(member, item) {
      plan.bench_for(item).seats[at].holder != person or not turnout.is_there_for(person, item)
    }
  }
}

// Whether a member who came after all takes the place of `called` in `seats`. If they missed the
// item, they're named on their seat like any other member, unless a substitute was in it.
fn Turnout.shows_member_in_seat(self, member: PersonId, called: PersonId?, item: Size?) -> Bool {
  called != member
    and @came_after_all(member)
    and may_sit_for(@plan, @agenda, member, item)
    and (@is_there_for(member, item)
      or not (called is some(substitute) and @is_there_for(substitute, item)))
}

// Resolutions stand or fall item by item. So once a meeting with an agenda is held, it has no count
// of its own as a whole, and its figures come from its items.
fn Turnout.goes_by_items(self, item: Size?) -> Bool {
  item is none and @is_held() and not @plan.items.is_empty()
}

// The number behind `attendance`.
fn Turnout.count(self, item: Size?) -> Size {
  proved require not @goes_by_items(item)
  claim if @roll_call is some(roll_call) {
    result == @seats(item)
      .count(seat => seat.holder is some(id) and was_present(@plan, @agenda, roll_call, id, item))
  } else {
    result == @plan.bench_for(item).seats_filled()
  }

  claim result <= @plan.in_office.bench.seats.size and result <= @plan.roll.size

  @seats(item).count(seat => seat.holder is some(id) and @is_holder_there_for(id, item))
}

// The number behind `minority`.
fn Turnout.minority_count(self, item: Size?) -> Size {
  proved require not @goes_by_items(item)
  claim result <= @count(item)
  claim result == @seats(item).count(
    seat => seat.holder is some(id)
      and @is_there_for(id, item)
      and @plan.roll.person(id)?.details.gender == @plan.roll.rules.minority
  )

  @seats(item).count(
    seat => seat.holder is some(id)
      and @is_holder_there_for(id, item)
      and @plan.roll.counts_for_minimum(id)
  )
}

// How many are there, against the quorum.
pub fn Turnout.attendance(self, item: Size?) -> Figure {
  claim if @goes_by_items(item) {
    result.sums_up(List.filled_by(@plan.items.size, at => @count(at)), @plan.quorum())
  } else {
    spec count = @count(item)
    result == Figure { lowest: count, highest: count, is_met: 2 * count >= @plan.roll.size }
  }

  if not @goes_by_items(item) { return Figure.of(@count(item), @plan.quorum()) }
  Figure.of_items(List.filled_by(@plan.items.size, at => @count(at)), @plan.quorum())
}

// How many of the minority are there, against the minimum.
pub fn Turnout.minority(self, item: Size?) -> Figure {
  claim if @goes_by_items(item) {
    result.sums_up(
      List.filled_by(@plan.items.size, at => @minority_count(at)),
      @plan.roll.rules.minimum,
    )
  } else {
    spec count = @minority_count(item)
    result == Figure { lowest: count, highest: count, is_met: count >= @plan.roll.rules.minimum }
  }

  minimum = @plan.roll.rules.minimum
  if not @goes_by_items(item) { return Figure.of(@minority_count(item), minimum) }
  Figure.of_items(List.filled_by(@plan.items.size, at => @minority_count(at)), minimum)
}

// A held meeting's verdicts as a whole never contradict its items'.
pub proof fn agrees_with_its_items(turnout: Turnout) {
  require turnout.is_held() and not turnout.plan.items.is_empty()

  spec size = turnout.plan.items.size
  claim turnout.attendance(none).is_met == every at in 0..size { turnout.attendance(at).is_met }
  claim turnout.minority(none).is_met == every at in 0..size { turnout.minority(at).is_met }
  claim turnout.attendance(none).is_met == not turnout.ever_lacks_quorum()
}

// Whether some item has no quorum, or the meeting itself while there's no agenda.
pub fn Turnout.ever_lacks_quorum(self) -> Bool {
  if @plan.items.is_empty() { return not @attendance(none).is_met }
  any at in 0..@plan.items.size { not @attendance(at).is_met }
}

// The positions of the items that someone is there for.
pub fn Turnout.items_for(self, person: PersonId) -> List<Size> {
  claim every at: Size {
    result.has(at) == (at < @plan.items.size and @is_there_for(person, at))
  }

  items_open_to(@plan, @agenda, person).filter(at => @is_there_for(person, at))
}

// Those of the plan's substitutes who come at all.
pub fn Turnout.substitutes(self) -> List<Person> {
  claim every person: Person {
    result.has(person)
      == (@plan.roll.people.has(person)
        and @plan.invites(person.id)
        and not @plan.in_office.bench.has(person.id)
        and @reply(person.id) == :present)
  }

  @plan.substitutes().filter(person => @reply(person.id) == :present)
}
