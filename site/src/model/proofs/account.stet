// What makes a round's calls a true account of it. The page shows and records those calls.
import ../bench { Call, minority_count }
import ../choice { Choice, explains, is_right_choice }
import ../line { Seat }
import ../occasion { Occasion }
import ../roll { Person, Roll }
import ../turns { Opening, Turn }
import ./round { Round }

pub spec fn opening_at(roll: Roll, occasion: Occasion, seat: Seat, at: Size) -> Opening? {
  leaver = try seat.holder
  Opening { seat: at, leaver, cause: try occasion.obstacle(try roll.person(leaver)) }
}

// The seats whose holders can't sit.
pub spec fn openings(roll: Roll, occasion: Occasion, seats: [Seat]) -> [Opening] {
  claim result.size <= seats.size

  last = seats.last() else return []
  earlier = openings(roll, occasion, seats[..seats.size - 1])
  if opening_at(roll, occasion, last, seats.size - 1) is some(opening) {
    earlier + [opening]
  } else {
    earlier
  }
}

pub spec fn vacated(roll: Roll, occasion: Occasion, seats: [Seat]) -> [Seat] {
  seats.map(seat => if opening_at(roll, occasion, seat, 0) is none {
    seat
  } else {
    Seat { ..seat, holder: none }
  })
}

pub spec fn person_called(roll: Roll, call: Call) -> Person? { roll.person(try call.called) }

// Whether this call was the right one, with the right reasons, while the seats stood like this.
pub spec fn is_right_call(roll: Roll, occasion: Occasion, seats: [Seat], call: Call) -> Bool {
  opaque

  spec called = person_called(roll, call)
  called?.id == call.called
    and seats.get(call.opening.seat) == Seat { list: call.vacancy.list, holder: none }
    and is_right_choice(roll, occasion, seats, call.vacancy, called)
    and explains(roll, occasion, seats, call.vacancy, Choice {
      called,
      passed_over: call.passed_over,
    })
}

// Whether making these calls in turn leads from `start` to `seats`, and each was right at its time.
pub spec fn replays(
  roll: Roll,
  occasion: Occasion,
  start: [Seat],
  seats: [Seat],
  calls: [Call],
) -> Bool {
  decreases calls.size

  call = calls.last() else return seats == start
  seat = seats.get(call.opening.seat) else return false
  earlier = seats.with_item_at(call.opening.seat, Seat { ..seat, holder: none })
  seat.holder == call.called
    and is_right_call(roll, occasion, earlier, call)
    and replays(roll, occasion, start, earlier, calls[..calls.size - 1])
}

// There's one call for each seat whose holder can't sit, and those calls are all that happened.
pub spec fn accounts_for(
  roll: Roll,
  occasion: Occasion,
  before: [Seat],
  after: [Seat],
  calls: [Call],
) -> Bool {
  is_permutation(calls.map(call => call.opening), openings(roll, occasion, before))
    and replays(roll, occasion, vacated(roll, occasion, before), after, calls)
}

// A call only says that the minimum needs its seat if the minority has none to spare, even if it
// got all of the `still_open` seats.
pub spec fn needs_are_real(roll: Roll, seats: [Seat], calls: [Call], still_open: Int) -> Bool {
  every call in calls {
    if call.vacancy.needs_minority {
      minority_count(roll, seats) + still_open <= roll.rules.minimum
    }
  }
}

pub spec fn reports(call: Call, now: Round, turn: Turn) -> Bool {
  now.open.get(turn.at) == call.opening
    and call.vacancy.needs_minority == turn.needs_minority
    and call.called == turn.called?.id
    and person_called(now.roll, call) == turn.called
    and is_right_call(now.roll, now.occasion, now.seats, call)
}

pub spec fn is_accounted_so_far(start: Round, now: Round, calls: [Call], room: Int) -> Bool {
  opaque

  is_permutation(calls.map(call => call.opening) + now.open, start.open)
    and replays(now.roll, now.occasion, start.seats, now.seats, calls)
    and needs_are_real(now.roll, now.seats, calls, room)
}

pub proof fn turn_is_accounted(
  start: Round,
  now: Round,
  after: Round,
  turn: Turn,
  calls: [Call],
  call: Call,
  room: Int,
  room_after: Int,
) {
  require is_accounted_so_far(start, now, calls, room),
    now.leads_to(after, turn),
    reports(call, now, turn)
  require now.uses_room(turn, room, room_after)
  claim is_accounted_so_far(start, after, calls + [call], room_after)
}
