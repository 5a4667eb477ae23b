// A round that's under way, as its proofs see it. Bench.take_turns is proved to take only the turns
// that are described here, and each lemma shows that one fact outlasts any such turn.
import ../bench { minority_count }
import ../choice { Vacancy, is_free, is_right_choice, is_seated }
import ../line { Lending, Seat, held_by, is_ahead, list_in_possession }
import ../occasion { Occasion }
import ../roll { Person, Roll }
import ../turns { Opening, Turn }
import ./shares { BoundedListId, Tally, any_turn_spends_the_share, spent }

// This isn't `spec data`, since its lists are given to ordinary functions, which limit their size.
pub data Round { roll: Roll, occasion: Occasion, seats: List<Seat>, open: List<Opening> }

pub spec fn are_open(seats: [Seat], open: [Opening]) -> Bool {
  every i, a in open {
    a.seat < seats.size
      and seats[a.seat].holder is none
      and every j, b in open { i == j or a.seat != b.seat }
  }
}

pub spec fn Round.list_of(self, opening: Opening) -> BoundedListId {
  @seats.get(opening.seat)?.list else 0
}

pub spec fn Round.own_list(self, turn: Turn) -> BoundedListId {
  if @open.get(turn.at) is some(opening) { @list_of(opening) } else { 0 }
}

pub spec fn Round.allows(self, turn: Turn) -> Bool {
  plain = Vacancy { list: @own_list(turn), needs_minority: false }
  actual = Vacancy { ..plain, needs_minority: turn.needs_minority }
  is_right_choice(@roll, @occasion, @seats, plain, turn.next)
    and is_right_choice(@roll, @occasion, @seats, actual, turn.called)
    and (turn.needs_minority or turn.called == turn.next)
}

pub spec fn Round.leads_to(self, after: Round, turn: Turn) -> Bool {
  opaque

  opening = @open.get(turn.at) else return false
  list = @own_list(turn)
  are_open(@seats, @open)
    and @allows(turn)
    and identical(after.roll, @roll)
    and identical(after.occasion, @occasion)
    and identical(after.open, @open.without(turn.at))
    and identical(after.seats, @seats.with_item_at(opening.seat, Seat {
      list,
      holder: turn.called?.id,
    }))
}

pub spec fn Round.is_waiting(self, person: Person, only_minority: Bool) -> Bool {
  is_free(person, @occasion, @seats) and (@roll.is_minority(person) or not only_minority)
}

pub spec fn Round.waiting(self, only_minority: Bool) -> [Person] {
  opaque

  claim every person in result {
    @roll.people.has(person) and @is_waiting(person, only_minority)
  }

  claim every person in @roll.people { result.has(person) == @is_waiting(person, only_minority) }

  @roll.people.filter(person => @is_waiting(person, only_minority))
}

pub spec fn Round.tally(self, only_minority: Bool) -> Tally {
  Tally {
    lending: Lending.of(@roll),
    free: @waiting(only_minority).map(person => person.list),
    open: @open.map(opening => @list_of(opening)),
    held: @seats.map(seat => list_in_possession(@roll, seat)),
  }
}

// A turn seats the one who's called, who was free, and changes nobody else.
pub proof fn turn_seats_one(round: Round, after: Round, turn: Turn) {
  require round.leads_to(after, turn)
  claim identical(after.roll, round.roll) and identical(after.occasion, round.occasion)
  claim after.open.size == round.open.size - 1 and are_open(after.seats, after.open)
  claim if turn.called is some(called) {
    round.roll.people.has(called) and round.is_waiting(called, false)
  }

  claim every person in round.roll.people {
    is_seated(after.seats, person.id)
      == (is_seated(round.seats, person.id) or turn.called == person)
  }

  claim minority_count(round.roll, after.seats)
    == minority_count(round.roll, round.seats) + Int(round.calls_minority(turn))
}

pub spec fn Round.calls_minority(self, turn: Turn) -> Bool {
  turn.called is some(called) and @roll.is_minority(called)
}

// `room` is the most that the minority can still gain. The minimum only claims a seat if it needs
// all of that.
pub spec fn Round.uses_room(self, turn: Turn, room: Int, room_after: Int) -> Bool {
  room_after + Int(@calls_minority(turn)) <= room
    and not (turn.needs_minority and minority_count(@roll, @seats) + room > @roll.rules.minimum)
}

pub proof fn turn_ends_one_wait(round: Round, after: Round, turn: Turn, only_minority: Bool) {
  require round.leads_to(after, turn)
  claim if turn.called is some(called) and round.is_waiting(called, only_minority) {
    is_permutation(round.waiting(only_minority), after.waiting(only_minority) + [called])
  } else {
    identical(round.waiting(only_minority), after.waiting(only_minority))
  }

  turn_seats_one(round, after, turn)
  unfold round.waiting(only_minority)
  unfold after.waiting(only_minority)
  if turn.called is some(called) and round.is_waiting(called, only_minority) {
    filter_differs_at(
      round.roll.people,
      round.roll.place(called.id),
      person => round.is_waiting(person, only_minority),
      person => after.is_waiting(person, only_minority),
    )
  } else {
    filter_same(
      round.roll.people,
      person => round.is_waiting(person, only_minority),
      person => after.is_waiting(person, only_minority),
    )
  }
}

proof fn filter_differs_at(
  people: [Person],
  at: Int,
  was: fn(Person) -> Bool,
  now: fn(Person) -> Bool,
) {
  require 0 <= at < people.size, was(people[at]), not now(people[at])
  require every i, person in people { i == at or was(person) == now(person) }
  claim is_permutation(people.filter(was), people.filter(now) + [people[at]])

  prove people == people[..at] + [people[at]] + people[at + 1..]

  filter_same(people[..at], was, now)
  filter_same(people[at + 1..], was, now)
}

// The minimum only calls from another list than the next in line's if it may cross lists.
pub proof fn turn_stays_in_its_pool(round: Round, after: Round, turn: Turn) {
  require round.leads_to(after, turn)
  claim round.roll.rules.minimum_crosses_lists or turn.called?.list == turn.next?.list
  claim turn.called == turn.next or (turn.needs_minority and round.calls_minority(turn))

  if turn.called is some(called) and turn.next is some(next) {
    one_is_ahead(round.roll, round.seats, round.own_list(turn), called, next)
  }
}

pub proof fn one_is_ahead(roll: Roll, seats: [Seat], list: BoundedListId, a: Person, b: Person) {
  require roll.people.has(a), roll.people.has(b)
  claim a == b or is_ahead(roll, seats, list, a, b) != is_ahead(roll, seats, list, b, a)
}

// A turn goes by the tally of all who wait, if it calls from the next in line's list. If the
// minimum takes it across lists, it goes by the tally of the minority.
pub proof fn turn_is_tallied(round: Round, after: Round, turn: Turn, only_minority: Bool) {
  require round.leads_to(after, turn)
  require if only_minority {
    round.calls_minority(turn)
  } else {
    turn.called?.list == turn.next?.list
  }

  claim round.tally(only_minority)
    .leads_to(after.tally(only_minority), round.own_list(turn), turn.called?.list)

  spec (was, now) = (round.tally(only_minority), after.tally(only_minority))
  spec (own, from) = (round.own_list(turn), turn.called?.list)
  prove every list: BoundedListId {
    now.free.count_of(list) == was.free.count_of(list) - Int(from == list)
  } by {
    turn_ends_one_wait(round, after, turn, only_minority)
  }

  prove every list: BoundedListId {
    now.open.count_of(list) == was.open.count_of(list) - Int(own == list)
  } by {
    prove now.open == was.open.without(turn.at)
  }

  prove every list: BoundedListId {
    now.held.count_of(list)
      == was.held.count_of(list) + Int(from == list) - Int(from is not none and own == list)
  } by {
    prove now.held == was.held.with_item_at(round.open[turn.at].seat, from else own)
  }

  prove every list: BoundedListId {
    was.held.count_of(list) == held_by(round.roll, round.seats, list)
  }

  spec first = if only_minority { turn.called } else { turn.next }
  if first is some(person) {
    prove every other in round.waiting(only_minority) {
      other == person or is_ahead(round.roll, round.seats, own, person, other)
    } by {
      one_is_ahead(round.roll, round.seats, own, person, other)
    }
  }
}

// So each list fills as many seats as in the plain order, until the minimum crosses lists.
pub proof fn turn_spends_the_share(round: Round, after: Round, turn: Turn, share: [BoundedListId]) {
  require round.leads_to(after, turn), turn.called?.list == turn.next?.list
  require round.tally(false).is_plain_share(share)
  claim if turn.called is some(called) { share.count_of(called.list) > 0 }
  claim after.tally(false).is_plain_share(spent(share, turn.called?.list))
  claim spent(share, turn.called?.list).size <= after.open.size

  turn_is_tallied(round, after, turn, false)
  any_turn_spends_the_share(
    round.tally(false),
    after.tally(false),
    round.own_list(turn),
    turn.called?.list,
    share,
  )
}
