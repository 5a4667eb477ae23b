// What a fair refill of the seats looks like from outside, whichever way it was worked out.
import ../bench { Call, minority_count }
import ../choice { is_free, is_seated }
import ../line { Seat }
import ../occasion { Occasion }
import ../roll { Roll }
import ../turns { Turn }
import ./account { accounts_for, needs_are_real, person_called }
import ./gain { lost_turns_matter }
import ./own_seats { serves_own_seats_first }
import ./passed_over { lost_turns_are_real }
import ./plain_order { follows_plain_order, start_of }
import ./round { Round, turn_seats_one }

// All that's proved of a round. A plan claims this of each of its own.
pub spec fn is_fair_round(
  roll: Roll,
  occasion: Occasion,
  before: [Seat],
  after: [Seat],
  calls: [Call],
) -> Bool {
  opaque

  after.size == before.size
    and seats_the_able(roll, occasion, before, after)
    and keeps_the_order(roll, occasion, before, after, 0)
    and (every at, was in before { was.holder is none or is_settled(roll, occasion, after, at) })
    and serves_own_seats_first(roll, before, after)
    and accounts_for(roll, occasion, before, after, calls)
    and needs_are_real(roll, after, calls, 0)
    and approaches_the_minimum(roll, occasion, after, calls)
    and lost_turns_are_real(roll, after, calls)
    and follows_plain_order(start_of(roll, occasion, before), after)
    and lost_turns_matter(start_of(roll, occasion, before), after, calls)
}

// Nobody sits who has an obstacle, and nobody without one has lost their seat.
pub spec fn seats_the_able(roll: Roll, occasion: Occasion, before: [Seat], after: [Seat]) -> Bool {
  every person in roll.people {
    if occasion.obstacle(person) is none {
      is_seated(after, person.id) or not is_seated(before, person.id)
    } else {
      not is_seated(after, person.id)
    }
  }
}

// The seat is taken, or else nobody is free whom the rule on exhausted lists lets have it.
pub spec fn is_settled(roll: Roll, occasion: Occasion, seats: [Seat], at: Size) -> Bool {
  seats.get(at) is some(seat)
    and (seat.holder is not none or every person in roll.people {
      if is_free(person, occasion, seats) {
        person.list != seat.list and roll.rules.exhaustion == :leave_empty
      }
    })
}

// Nobody has come in ahead of someone on their list who's still waiting, unless the minimum
// couldn't do without them, even if the minority got all of the `still_open` seats.
pub spec fn keeps_the_order(
  roll: Roll,
  occasion: Occasion,
  before: [Seat],
  after: [Seat],
  still_open: Int,
) -> Bool {
  every waiting in roll.people {
    every called in roll.people {
      spec is_new = is_seated(after, called.id) and not is_seated(before, called.id)
      spec was_behind =
        waiting.list == called.list and roll.place(waiting.id) < roll.place(called.id)
      if is_new and was_behind and is_free(waiting, occasion, after) {
        roll.is_minority(called)
          and not roll.is_minority(waiting)
          and minority_count(roll, after) + still_open <= roll.rules.minimum
      }
    }
  }
}

// The minimum is met, or else nobody of the minority is left whom it could have called to a seat
// that went to someone else, or to nobody.
pub spec fn approaches_the_minimum(
  roll: Roll,
  occasion: Occasion,
  after: [Seat],
  calls: [Call],
) -> Bool {
  minority_count(roll, after) >= roll.rules.minimum or every call in calls {
    every waiting in roll.people {
      spec called = person_called(roll, call)
      spec is_in_reach = roll.rules.minimum_crosses_lists or called?.list == waiting.list
      if is_in_reach and roll.is_minority(waiting) and is_free(waiting, occasion, after) {
        called is some(person) and roll.is_minority(person)
      }
    }
  }
}

// The minority gets at most `room` more seats in this round.
pub spec fn is_fair_so_far(before: [Seat], now: Round, room: Int) -> Bool {
  opaque

  now.seats.size == before.size
    and seats_the_able(now.roll, now.occasion, before, now.seats)
    and keeps_the_order(now.roll, now.occasion, before, now.seats, room)
    and every at, was in before {
      was.holder is none
        or is_settled(now.roll, now.occasion, now.seats, at)
        or any it in now.open { it.seat == at }
    }
}

pub proof fn turn_is_fair(
  before: [Seat],
  now: Round,
  after: Round,
  turn: Turn,
  room: Int,
  room_after: Int,
) {
  require is_fair_so_far(before, now, room), now.leads_to(after, turn)
  require now.uses_room(turn, room, room_after)
  claim is_fair_so_far(before, after, room_after)

  turn_seats_one(now, after, turn)
}
