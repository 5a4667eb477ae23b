// The plain order is how a round would be filled with no gender minimum. This says whom it seats,
// and how far the minimum may depart from that. None of it is ever run.
import ../choice { is_seated }
import ../line { Seat }
import ../occasion { Occasion }
import ../roll { Person, Roll }
import ../surplus { Surplus }
import ../turns { Turn }
import ./account { openings, vacated }
import ./round {
  Round, one_is_ahead, turn_ends_one_wait, turn_is_tallied, turn_seats_one, turn_spends_the_share,
  turn_stays_in_its_pool,
}
import ./shares {
  BoundedListId, any_turn_leaves_the_rest_owed, common, fewer_are_still_owed, spent,
}

part lemmas/plain_order

pub spec fn start_of(roll: Roll, occasion: Occasion, before: [Seat]) -> Round {
  Round {
    roll,
    occasion,
    seats: vacated(roll, occasion, before),
    open: openings(roll, occasion, before),
  }
}

// How many are waiting ahead of someone on their list.
spec fn rank(now: Round, person: Person, only_minority: Bool) -> Int {
  opaque

  claim result >= 0

  now.waiting(only_minority).count(other => is_above(now.roll, other, person))
}

spec fn is_above(roll: Roll, a: Person, b: Person) -> Bool {
  a.list == b.list and roll.place(a.id) < roll.place(b.id)
}

// Those who can sit stay, and each list fills its share of the rest with its first free
// substitutes.
pub spec fn is_in_plain_order(start: Round, person: Person) -> Bool {
  spec share = start.tally(false).plain_share().count_of(person.list)
  is_seated(start.seats, person.id)
    or (start.is_waiting(person, false) and rank(start, person, false) < share)
}

pub spec fn headcount(roll: Roll, seats: [Seat]) -> Int {
  roll.people.count(person => is_seated(seats, person.id))
}

pub spec fn plain_headcount(start: Round) -> Int {
  headcount(start.roll, start.seats) + start.tally(false).plain_share().size
}

// With no minimum, a round seats just those in the plain order. A minimum only adds people of the
// minority, only leaves out others, and never leaves the council with fewer people.
pub spec fn follows_plain_order(start: Round, after: [Seat]) -> Bool {
  opaque

  spec has_minimum = start.roll.rules.minimum > 0
  spec extra = headcount(start.roll, after) - plain_headcount(start)
  (extra == 0 or (has_minimum and extra > 0)) and every person in start.roll.people {
    spec sits = is_seated(after, person.id)
    sits == is_in_plain_order(start, person)
      or (has_minimum and sits == start.roll.is_minority(person))
  }
}
