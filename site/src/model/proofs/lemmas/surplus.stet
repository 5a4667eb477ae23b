// That the surplus stays right from turn to turn, and so is used up when the round ends.
part of surplus

proof fn turn_meets_one_demand(now: Round, after: Round, turn: Turn, share: [BoundedListId]) {
  require now.leads_to(after, turn)
  require now.roll.rules.minimum_crosses_lists or now.tally(false).is_plain_share(share)
  claim every pool: Pool {
    demand(now.roll, after.open.size, spent(share, turn.called?.list), pool)
      == demand(now.roll, now.open.size, share, pool) - Int(pool == pool_of(now.roll, turn.called))
  }

  claim demand(now.roll, now.open.size, share, pool_of(now.roll, turn.called)) > 0

  turn_stays_in_its_pool(now, after, turn)
  if not now.roll.rules.minimum_crosses_lists { turn_spends_the_share(now, after, turn, share) }
}

// The minimum never claims a seat in vain.
proof fn need_is_met(
  now: Round,
  after: Round,
  turn: Turn,
  surplus: Surplus,
  share: [BoundedListId],
) {
  require now.leads_to(after, turn), surplus.is_right(now, share), surplus.decides(now, turn)
  claim if turn.needs_minority { now.calls_minority(turn) }

  turn_stays_in_its_pool(now, after, turn)
  turn_meets_one_demand(now, after, turn, share)
  if turn.needs_minority { prove supply_of(now, pool_of(now.roll, turn.called)) > 0 }
}

pub proof fn surplus_stays_right(
  now: Round,
  after: Round,
  turn: Turn,
  surplus: Surplus,
  left: Surplus,
  share: [BoundedListId],
) {
  require now.leads_to(after, turn), surplus.is_right(now, share), surplus.decides(now, turn)
  require left.is_after(surplus, now.roll, turn.called)
  claim left.is_right(after, spent(share, turn.called?.list))
  claim surplus.steers(left, now, after, turn)

  turn_stays_in_its_pool(now, after, turn)
  if not now.roll.rules.minimum_crosses_lists { turn_spends_the_share(now, after, turn, share) }
  need_is_met(now, after, turn, surplus, share)

  turn_draws_on_its_pool(now, after, turn)
}

proof fn turn_draws_on_its_pool(now: Round, after: Round, turn: Turn) {
  require now.leads_to(after, turn)
  claim every pool: Pool {
    spec is_drawn_on = now.calls_minority(turn) and pool == pool_of(now.roll, turn.called)
    supply_of(after, pool) == supply_of(now, pool) - Int(is_drawn_on)
  }

  turn_ends_one_wait(now, after, turn, true)
}

proof fn no_seats_no_share(end: Round, share: [BoundedListId]) {
  require end.open.is_empty()
  claim if end.tally(false).is_plain_share(share) { share.is_empty() }
}

pub proof fn surplus_is_used_up(end: Round, surplus: Surplus, share: [BoundedListId]) {
  require end.open.is_empty(), surplus.is_right(end, share)
  claim surplus.seats.is_empty()
}

// If the minimum is out of reach, a seat has only gone past the minority where all of its pool's
// minority will be called anyway.
pub spec fn Surplus.wastes_nothing(
  self,
  now: Round,
  share: [BoundedListId],
  calls: [Call],
) -> Bool {
  opaque

  minority_count(now.roll, now.seats) + @room(now.open) >= now.roll.rules.minimum
    or every call in calls {
      spec called = person_called(now.roll, call)
      spec pool = pool_of(now.roll, called)
      (called is some(person) and now.roll.is_minority(person))
        or supply_of(now, pool) <= demand(now.roll, now.open.size, share, pool)
    }
}

pub proof fn turn_wastes_nothing(
  now: Round,
  after: Round,
  turn: Turn,
  surplus: Surplus,
  left: Surplus,
  share: [BoundedListId],
  calls: [Call],
  call: Call,
) {
  require surplus.is_right(now, share), surplus.wastes_nothing(now, share, calls)
  require surplus.steers(left, now, after, turn), left.is_after(surplus, now.roll, turn.called)
  require person_called(now.roll, call) == turn.called
  claim left.wastes_nothing(after, spent(share, turn.called?.list), calls + [call])

  turn_seats_one(now, after, turn)
  turn_meets_one_demand(now, after, turn, share)
  turn_draws_on_its_pool(now, after, turn)
}

pub proof fn nothing_was_wasted(
  end: Round,
  surplus: Surplus,
  share: [BoundedListId],
  calls: [Call],
) {
  require end.open.is_empty(),
    surplus.is_right(end, share),
    surplus.wastes_nothing(end, share, calls)
  claim approaches_the_minimum(end.roll, end.occasion, end.seats, calls)

  unfold surplus.is_right(end, share)
}
