// That a round follows the plain order. Until the minimum takes a seat across lists, each list
// fills its plain share. From then on only the minority is called, and each list is still owed as
// much of its share as it has people of the minority for.
part of plain_order

pub spec data Ledger { share: List<BoundedListId>, has_crossed: Bool }

pub spec fn Ledger.at(start: Round) -> Ledger {
  Ledger { share: start.tally(false).plain_share(), has_crossed: false }
}

spec fn Ledger.is_due(self, now: Round, person: Person) -> Bool {
  now.is_waiting(person, @has_crossed)
    and rank(now, person, @has_crossed) < @share.count_of(person.list)
}

pub spec fn Ledger.tracks(self, start: Round, now: Round, surplus: Surplus) -> Bool {
  opaque

  spec (roll, present) = (now.roll, headcount(now.roll, now.seats))
  spec is_on_course = if @has_crossed {
    roll.rules.minimum_crosses_lists
      and roll.rules.minimum > 0
      and surplus.shuts_out(now, none)
      and now.tally(true).owes(@share)
      and present + now.open.size >= plain_headcount(start)
  } else {
    now.tally(false).is_plain_share(@share) and present + @share.size == plain_headcount(start)
  }

  is_on_course and every person in roll.people { @places(start, now, person) }
}

// Someone who sits or is due to differs from the plain order only as the minimum allows.
spec fn Ledger.places(self, start: Round, now: Round, person: Person) -> Bool {
  spec will_sit = is_seated(now.seats, person.id) or @is_due(now, person)
  will_sit == is_in_plain_order(start, person)
    or (now.roll.rules.minimum > 0 and will_sit == now.roll.is_minority(person))
}

pub spec fn Ledger.after(
  self,
  start: Round,
  now: Round,
  after: Round,
  turn: Turn,
  surplus: Surplus,
  left: Surplus,
) -> Ledger {
  opaque

  require @tracks(start, now, surplus), surplus.steers(left, now, after, turn)
  claim result.tracks(start, after, left)
  claim if result.has_crossed { @has_crossed or turn.called != turn.next }

  spec from = turn.called?.list
  if not @has_crossed and from == turn.next?.list {
    turn_on_its_list(self, start, now, after, turn, surplus, left)
    return Ledger { share: spent(@share, from), has_crossed: false }
  }

  turn_stays_in_its_pool(now, after, turn)
  spec crossed = if @has_crossed { self } else { @crossed(start, now, surplus) }
  turn_across_lists(crossed, start, now, after, turn, surplus, left)
  crossed.after_crossing(now, turn)
}

spec fn Ledger.crossed(self, start: Round, now: Round, surplus: Surplus) -> Ledger {
  opaque

  require @tracks(start, now, surplus), not @has_crossed, surplus.shuts_out(now, none)
  require now.roll.rules.minimum_crosses_lists, now.roll.rules.minimum > 0
  claim result.has_crossed and result.tracks(start, now, surplus)

  spec crossed = Ledger { share: common(@share, now.tally(true).free), has_crossed: true }
  unfold @tracks(start, now, surplus)
  unfold now.tally(false).is_plain_share(@share)
  minority_waits_no_longer(now)
  fewer_are_still_owed(now.tally(false), now.tally(true), @share)
  prove every person in now.roll.people { crossed.places(start, now, person) }
  crossed
}

spec fn Ledger.after_crossing(self, now: Round, turn: Turn) -> Ledger {
  spec from = turn.called?.list
  if now.tally(true).is_extra(@share, now.own_list(turn), from) { return self }
  Ledger { ..self, share: spent(@share, from) }
}

proof fn turn_on_its_list(
  ledger: Ledger,
  start: Round,
  now: Round,
  after: Round,
  turn: Turn,
  surplus: Surplus,
  left: Surplus,
) {
  require ledger.tracks(start, now, surplus), surplus.steers(left, now, after, turn)
  require not ledger.has_crossed, turn.called?.list == turn.next?.list

  spec rest = Ledger { share: spent(ledger.share, turn.called?.list), has_crossed: false }
  claim rest.tracks(start, after, left)

  unfold ledger.tracks(start, now, surplus)
  turn_seats_one(now, after, turn)
  turn_adds_one(now, after, turn)
  turn_spends_the_share(now, after, turn, ledger.share)
  turn_moves_the_line(now, after, turn, false)
}

proof fn turn_across_lists(
  ledger: Ledger,
  start: Round,
  now: Round,
  after: Round,
  turn: Turn,
  surplus: Surplus,
  left: Surplus,
) {
  require ledger.tracks(start, now, surplus),
    surplus.steers(left, now, after, turn),
    ledger.has_crossed
  claim ledger.after_crossing(now, turn).tracks(start, after, left)

  unfold ledger.tracks(start, now, surplus)
  turn_seats_one(now, after, turn)
  turn_adds_one(now, after, turn)
  turn_is_tallied(now, after, turn, true)
  any_turn_leaves_the_rest_owed(
    now.tally(true),
    after.tally(true),
    now.own_list(turn),
    turn.called?.list,
    ledger.share,
  )
  turn_moves_the_line(now, after, turn, true)
  prove every person in now.roll.people {
    ledger.after_crossing(now, turn).places(start, after, person)
  }
}

pub proof fn turn_adds_one(now: Round, after: Round, turn: Turn) {
  require now.leads_to(after, turn)
  claim headcount(now.roll, after.seats)
    == headcount(now.roll, now.seats) + Int(turn.called is not none)
}

// Those behind the one who's called move up by one, and that's all of the minority on their list.
proof fn turn_moves_the_line(now: Round, after: Round, turn: Turn, only_minority: Bool) {
  require now.leads_to(after, turn), not only_minority or now.calls_minority(turn)
  claim every person in now.roll.people {
    spec moves_up = turn.called is some(called) and is_above(now.roll, called, person)
    rank(after, person, only_minority) == rank(now, person, only_minority) - Int(moves_up)
  } by {
    turn_ends_one_wait(now, after, turn, only_minority)
  }

  claim every person in now.roll.people {
    if turn.called is some(called)
        and called != person
        and called.list == person.list
        and now.is_waiting(person, false) {
      is_above(now.roll, called, person)
        or (turn.needs_minority and not now.roll.is_minority(person))
    }
  }

  claim turn.called == turn.next or turn.needs_minority
  claim if turn.next is some(next) { rank(now, next, false) == 0 }
}

proof fn minority_waits_no_longer(now: Round) {
  claim every list: BoundedListId {
    now.tally(true).free.count_of(list) <= now.tally(false).free.count_of(list)
  }

  claim every person in now.roll.people {
    if now.is_waiting(person, true) {
      rank(now, person, true) <= rank(now, person, false)
        and rank(now, person, true) < now.tally(true).free.count_of(person.list)
    }
  } by {
    fewer_are_above(now.roll, now.waiting(true), person)
  }

  unfold now.waiting(true)
  unfold now.waiting(false)
}

proof fn fewer_are_above(roll: Roll, people: [Person], person: Person) {
  claim if people.has(person) {
    people.count(other => is_above(roll, other, person))
      < people.map(it => it.list).count_of(person.list)
  }

  if people.last() is not none { fewer_are_above(roll, people[..people.size - 1], person) }
}

pub proof fn ledger_is_settled(ledger: Ledger, start: Round, end: Round, surplus: Surplus) {
  require ledger.tracks(start, end, surplus), end.open.is_empty(), identical(end.roll, start.roll)
  claim follows_plain_order(start, end.seats)
}

// Whoever the minimum passes over first is in the plain order. If nobody is next in line, the plain
// order leaves a seat empty.
pub proof fn next_is_in_plain_order(
  ledger: Ledger,
  start: Round,
  now: Round,
  after: Round,
  turn: Turn,
  surplus: Surplus,
) {
  require ledger.tracks(start, now, surplus), not ledger.has_crossed
  require now.leads_to(after, turn), turn.called != turn.next
  claim if turn.next is some(next) {
    now.roll.people.has(next)
      and now.is_waiting(next, false)
      and not now.roll.is_minority(next)
      and is_in_plain_order(start, next)
  } else {
    headcount(now.roll, now.seats) + now.open.size > plain_headcount(start)
  }

  spec plain_turn = Turn { ..turn, needs_minority: false, called: turn.next }
  spec seat = Seat { list: now.own_list(turn), holder: turn.next?.id }
  spec plainly = Round { ..after, seats: now.seats.with_item_at(now.open[turn.at].seat, seat) }
  turn_spends_the_share(now, plainly, plain_turn, ledger.share)
  turn_moves_the_line(now, after, turn, false)
  if turn.called is some(called) and turn.next is some(next) {
    one_is_ahead(now.roll, now.seats, now.own_list(turn), called, next)
  }
}

pub proof fn plain_order_ignores_minimum(
  roll: Roll,
  other: Roll,
  occasion: Occasion,
  before: [Seat],
) {
  require identical(other.people, roll.people), identical(other.lists, roll.lists)
  require other.rules.exhaustion == roll.rules.exhaustion,
    other.rules.minority == roll.rules.minority

  spec (a, b) = (start_of(roll, occasion, before), start_of(other, occasion, before))
  claim identical(a.seats, b.seats) and plain_headcount(a) == plain_headcount(b)
  claim every person in roll.people { is_in_plain_order(a, person) == is_in_plain_order(b, person) }

  prove identical(a.seats, b.seats)
  same_seats_open(roll, other, occasion, before)

  prove identical(a.tally(false), b.tally(false))
  prove every person in roll.people { rank(a, person, false) == rank(b, person, false) }
}

proof fn same_seats_open(roll: Roll, other: Roll, occasion: Occasion, seats: [Seat]) {
  require identical(other.people, roll.people)
  claim identical(openings(roll, occasion, seats), openings(other, occasion, seats))

  if seats.size > 0 {
    same_seats_open(roll, other, occasion, seats[..seats.size - 1])
  }
}
