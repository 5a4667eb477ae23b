// Gathers all that stays true from turn to turn, so that Bench.take_turns needs just one invariant.
part of bench

// What Bench.take_turns has in hand between two turns.
spec data State { before: Bench, now: Round, surplus: Surplus, calls: List<Call> }

spec data Progress {
  state: State,
  lend_last: List<ListId>,
  share: List<BoundedListId>,
  ledger: Ledger,
}

spec fn State.start(self) -> Round { start_of(@now.roll, @now.occasion, @before.seats) }

spec fn Progress.holds(self) -> Bool {
  opaque

  State { before, now, surplus, calls } = @state
  spec has_departed = @ledger.has_crossed or any id: PersonId { loses_turn(calls, id) }
  surplus.is_right(now, @share)
    and surplus.wastes_nothing(now, @share, calls)
    and is_fair_so_far(before.seats, now, surplus.room(now.open))
    and is_accounted_so_far(@state.start(), now, calls, surplus.room(now.open))
    and losers_are_shut_out(now, surplus, calls)
    and @ledger.tracks(@state.start(), now, surplus)
    and (not has_departed or is_bound_to_differ(@state.start(), now, surplus))
    and changes_are_called(before.seats, now, calls)
    and every list in @lend_last { lends_last(list, now, surplus, calls) }
}

spec fn Progress.is_at(self, before: Bench, now: Round, surplus: Surplus, calls: [Call]) -> Bool {
  @holds() and identical(@state, State { before, now, surplus, calls })
}

spec fn Progress.begin(
  before: Bench,
  now: Round,
  surplus: Surplus,
  lend_last: [ListId],
) -> Progress {
  ledger = Ledger.at(now)
  Progress {
    state: State { before, now, surplus, calls: [] },
    lend_last,
    share: ledger.share,
    ledger,
  }
}

spec fn Progress.advance(self, after: Round, left: Surplus, turn: Turn, call: Call) -> Progress {
  opaque

  require @holds(), @state.now.leads_to(after, turn), reports(call, @state.now, turn)
  require @state.surplus.decides(@state.now, turn),
    left.is_after(@state.surplus, after.roll, turn.called)
  require waits_for_own_seats(@state.now, turn, @lend_last)
  claim result.is_at(@state.before, after, left, @state.calls + [call])
  claim result.lend_last == @lend_last

  State { before, now, surplus, calls } = @state
  spec (start, room, room_after) = (@state.start(), surplus.room(now.open), left.room(after.open))
  turn_seats_one(now, after, turn)
  surplus_stays_right(now, after, turn, surplus, left, @share)
  turn_wastes_nothing(now, after, turn, surplus, left, @share, calls, call)
  turn_is_fair(before.seats, now, after, turn, room, room_after)
  turn_is_accounted(start, now, after, turn, calls, call, room, room_after)
  turn_shuts_out_its_losers(now, after, turn, surplus, left, calls, call)
  a_lost_turn_is_never_made_up(start, now, after, turn, surplus, left, @ledger)
  turn_is_called(before.seats, now, after, turn, calls, call)
  prove every list in @lend_last { lends_last(list, after, left, calls + [call]) } by {
    turn_lends_last(list, now, after, turn, surplus, left, calls, call)
  }

  Progress {
    state: State { before, now: after, surplus: left, calls: calls + [call] },
    lend_last: @lend_last,
    share: spent(@share, turn.called?.list),
    ledger: @ledger.after(start, now, after, turn, surplus, left),
  }
}

proof fn ends_fairly(progress: Progress) {
  spec state = progress.state

  require progress.holds(), state.now.open.is_empty()

  claim every list in progress.lend_last { not lent_too_soon(state.now.roll, state.calls, list) }
  claim is_fair_round(
    state.now.roll, state.now.occasion, state.before.seats, state.now.seats, state.calls,
  ) or any list in state.now.roll.lists { lent_too_soon(state.now.roll, state.calls, list.id) }

  unfold progress.holds()
  surplus_is_used_up(state.now, state.surplus, progress.share)
  nothing_was_wasted(state.now, state.surplus, progress.share, state.calls)
  ledger_is_settled(progress.ledger, state.start(), state.now, state.surplus)
  calls_show_early_loans(state.before.seats, state.now, state.calls)
}
