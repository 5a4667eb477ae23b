// What the reason "gender minimum" has to mean by the end of a round. This looks at who sits, and
// not at the flag by which the round decided.
import ../bench { Call, minority_count }
import ../choice { is_seated }
import ../line { Seat }
import ../roll { Person, PersonId, Roll }
import ../surplus { Surplus }
import ../turns { Turn }
import ./account { is_right_call, reports }
import ./round { Round, turn_seats_one, turn_stays_in_its_pool }

pub spec fn loses_turn(calls: [Call], id: PersonId) -> Bool {
  any call in calls {
    any skip in call.passed_over { skip.person == id and skip.reason == :gender_minimum }
  }
}

// Nobody who's passed over for the minimum gets a seat, and the minority has none to spare.
pub spec fn lost_turns_are_real(roll: Roll, after: [Seat], calls: [Call]) -> Bool {
  every id: PersonId {
    if loses_turn(calls, id) {
      not is_seated(after, id) and minority_count(roll, after) <= roll.rules.minimum
    }
  }
}

// The minimum will claim every seat that this person could still get.
pub spec fn is_shut_out(person: Person, now: Round, surplus: Surplus) -> Bool {
  not now.roll.is_minority(person)
    and not is_seated(now.seats, person.id)
    and surplus.shuts_out(now, person)
}

pub spec fn losers_are_shut_out(now: Round, surplus: Surplus, calls: [Call]) -> Bool {
  opaque

  every id: PersonId {
    if loses_turn(calls, id) {
      now.roll.person(id) is some(person) and is_shut_out(person, now, surplus)
    }
  }
}

pub proof fn nobody_gets_back_in(
  now: Round,
  after: Round,
  turn: Turn,
  surplus: Surplus,
  left: Surplus,
) {
  require surplus.steers(left, now, after, turn)
  claim every person in now.roll.people {
    if is_shut_out(person, now, surplus) { is_shut_out(person, after, left) }
  }

  turn_seats_one(now, after, turn)
}

pub proof fn turn_shuts_out_its_losers(
  now: Round,
  after: Round,
  turn: Turn,
  surplus: Surplus,
  left: Surplus,
  calls: [Call],
  call: Call,
) {
  require losers_are_shut_out(now, surplus, calls)
  require surplus.steers(left, now, after, turn), reports(call, now, turn)
  claim losers_are_shut_out(after, left, calls + [call])
  claim every id: PersonId {
    if loses_turn(calls + [call], id) { loses_turn(calls, id) or turn.called != turn.next }
  }

  turn_stays_in_its_pool(now, after, turn)

  // Those who were passed over earlier stay shut out.
  nobody_gets_back_in(now, after, turn, surplus, left)

  // Whoever this turn passes over for the minimum was shut out already.
  prove every skip in call.passed_over {
    if skip.reason == :gender_minimum {
      turn.called != turn.next
        and now.roll.person(skip.person) is some(person)
        and is_shut_out(person, now, surplus)
    }
  }
}
