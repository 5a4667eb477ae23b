// That a list which lends last never lends too soon, and that a round's calls show any that has.
part of own_seats

pub spec fn lent_too_soon(roll: Roll, calls: [Call], list: ListId) -> Bool {
  has_lent(roll, calls, list) and has_lost_a_seat(roll, calls, list)
}

spec fn has_lent(roll: Roll, calls: [Call], list: ListId) -> Bool {
  any call in calls {
    call.vacancy.list != list and list_called(roll, call) == list
  }
}

spec fn has_lost_a_seat(roll: Roll, calls: [Call], list: ListId) -> Bool {
  any call in calls {
    call.vacancy.list == list and list_called(roll, call) != list
  }
}

// Whether this turn takes nobody away from a list in `lend_last` that still has an open seat.
pub spec fn waits_for_own_seats(now: Round, turn: Turn, lend_last: [ListId]) -> Bool {
  called = turn.called else return true
  called.list == now.own_list(turn)
    or not lend_last.has(called.list)
    or not has_open_seat(now, called.list)
}

spec fn has_open_seat(now: Round, list: ListId) -> Bool {
  any opening in now.open { now.list_of(opening) == list }
}

// A list that has lent has no seat left to lose. One that has lost a seat has nobody left to lend,
// apart from those whom the minimum shuts out.
pub spec fn lends_last(list: ListId, now: Round, surplus: Surplus, calls: [Call]) -> Bool {
  opaque

  spec has_lost = has_lost_a_seat(now.roll, calls, list)
  not (has_lent(now.roll, calls, list) and (has_lost or has_open_seat(now, list)))
    and every person in now.roll.people {
      if has_lost and person.list == list and now.is_waiting(person, false) {
        is_shut_out(person, now, surplus)
      }
    }
}

pub proof fn turn_lends_last(
  list: ListId,
  now: Round,
  after: Round,
  turn: Turn,
  surplus: Surplus,
  left: Surplus,
  calls: [Call],
  call: Call,
) {
  require lends_last(list, now, surplus, calls), waits_for_own_seats(now, turn, [list])
  require surplus.steers(left, now, after, turn), reports(call, now, turn)
  claim lends_last(list, after, left, calls + [call])

  unfold now.leads_to(after, turn)
  unfold lends_last(list, now, surplus, calls)
  turn_seats_one(now, after, turn)
  nobody_gets_back_in(now, after, turn, surplus, left)
}

// Each seat is as it was, or is still open, or is as one of the calls left it.
pub spec fn changes_are_called(before: [Seat], now: Round, calls: [Call]) -> Bool {
  opaque

  every at, seat in now.seats {
    before.get(at) == seat
      or (any opening in now.open { opening.seat == at })
      or any call in calls {
        call.vacancy.list == seat.list and call.called == seat.holder
      }
  }
}

pub proof fn turn_is_called(
  before: [Seat],
  now: Round,
  after: Round,
  turn: Turn,
  calls: [Call],
  call: Call,
) {
  require changes_are_called(before, now, calls),
    now.leads_to(after, turn),
    reports(call, now, turn)
  claim changes_are_called(before, after, calls + [call])
}

pub proof fn calls_show_early_loans(before: [Seat], end: Round, calls: [Call]) {
  require changes_are_called(before, end, calls), end.open.is_empty()
  claim serves_own_seats_first(end.roll, before, end.seats)
    or any list in end.roll.lists { lent_too_soon(end.roll, calls, list.id) }
}
