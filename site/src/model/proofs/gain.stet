// What the minority gains for each turn that's lost to the minimum.
import ../bench { Call }
import ../choice { is_seated }
import ../line { Seat }
import ../occasion { Occasion }
import ../roll { PersonId, Roll }
import ../surplus { Surplus }
import ../turns { Turn }
import ./fairness { is_fair_round }
import ./passed_over { is_shut_out, loses_turn, nobody_gets_back_in }
import ./plain_order {
  Ledger, follows_plain_order, headcount, is_in_plain_order, next_is_in_plain_order,
  plain_headcount, plain_order_ignores_minimum, start_of, turn_adds_one,
}
import ./round { Round, turn_seats_one, turn_stays_in_its_pool }

// Only the claim below uses this.
pub fn without_minimum(take roll: Roll) -> Roll {
  roll.rules.minimum = 0
  roll
}

// Compares a round with the same one under no minimum. For each person whom that would seat and who
// doesn't sit, one more of the minority does. If anyone is shown as passed over for the minimum, it
// has gained at least one seat.
pub proof fn each_lost_turn_gains_a_seat(
  roll: Roll,
  occasion: Occasion,
  before: [Seat],
  actual: [Seat],
  calls: [Call],
  plain: [Seat],
  plain_calls: [Call],
) {
  require is_fair_round(roll, occasion, before, actual, calls)
  require is_fair_round(without_minimum(roll), occasion, before, plain, plain_calls)

  spec gain = minority_among(roll, actual) - minority_among(roll, plain)
  claim gain >= roll.people.count(it => is_seated(plain, it.id) and not is_seated(actual, it.id))
  claim every id: PersonId {
    if loses_turn(calls, id) { gain > 0 }
  }

  spec (start, plain_start) =
    (start_of(roll, occasion, before), start_of(without_minimum(roll), occasion, before))
  prove follows_plain_order(start, actual)
    and follows_plain_order(plain_start, plain)
    and lost_turns_matter(start, actual, calls)
  unfold follows_plain_order(start, actual)
  plain_order_ignores_minimum(roll, without_minimum(roll), occasion, before)

  // The two rounds only differ by more of the minority, and fewer of the others.
  prove every it in roll.people {
    is_seated(actual, it.id) == is_seated(plain, it.id)
      or is_seated(actual, it.id) == roll.is_minority(it)
  }

  gain_is_counted(roll, actual, plain)
}

spec fn minority_among(roll: Roll, seats: [Seat]) -> Int {
  roll.people.count(it => it.details.gender == roll.rules.minority and is_seated(seats, it.id))
}

proof fn gain_is_counted(roll: Roll, actual: [Seat], plain: [Seat]) {
  require every it in roll.people {
    is_seated(actual, it.id) == is_seated(plain, it.id)
      or is_seated(actual, it.id) == roll.is_minority(it)
  }

  spec displaced = roll.people.count(it => is_seated(plain, it.id) and not is_seated(actual, it.id))
  claim minority_among(roll, actual) - minority_among(roll, plain)
    == displaced + headcount(roll, actual) - headcount(roll, plain)
}

// If anyone is passed over for the minimum, other people sit than in the plain order.
pub spec fn lost_turns_matter(start: Round, after: [Seat], calls: [Call]) -> Bool {
  every id: PersonId {
    if loses_turn(calls, id) {
      headcount(start.roll, after) > plain_headcount(start) or any person in start.roll.people {
        is_in_plain_order(start, person) and not is_seated(after, person.id)
      }
    }
  }
}

// The round is bound to leave out someone in the plain order, or to fill more seats than that does.
pub spec fn is_bound_to_differ(start: Round, now: Round, surplus: Surplus) -> Bool {
  opaque

  spec fills_more = now.roll.rules.minimum_crosses_lists
    and surplus.shuts_out(now, none)
    and headcount(now.roll, now.seats) + now.open.size > plain_headcount(start)
  fills_more or any person in now.roll.people {
    is_in_plain_order(start, person) and is_shut_out(person, now, surplus)
  }
}

pub proof fn a_lost_turn_is_never_made_up(
  start: Round,
  now: Round,
  after: Round,
  turn: Turn,
  surplus: Surplus,
  left: Surplus,
  ledger: Ledger,
) {
  require ledger.tracks(start, now, surplus), surplus.steers(left, now, after, turn)
  claim if is_bound_to_differ(start, now, surplus)
      or (turn.called != turn.next and not ledger.has_crossed) {
    is_bound_to_differ(start, after, left)
  }

  turn_seats_one(now, after, turn)
  turn_adds_one(now, after, turn)
  turn_stays_in_its_pool(now, after, turn)
  nobody_gets_back_in(now, after, turn, surplus, left)
  if turn.called != turn.next and not ledger.has_crossed {
    next_is_in_plain_order(ledger, start, now, after, turn, surplus)
    prove is_bound_to_differ(start, now, surplus)
  }
}
