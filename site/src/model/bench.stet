// The council's seats, and how they're refilled when some of those in them can't sit.
import json { Json }
import ./choice { Skip, Vacancy, Choice, choose, is_seated }
import ./line { Quotient, Seat, lenders }
import ./occasion { Occasion }
import ./proofs/account { is_accounted_so_far, openings, reports, turn_is_accounted, vacated }
import ./proofs/fairness { is_fair_round, is_fair_so_far, turn_is_fair }
import ./proofs/gain { a_lost_turn_is_never_made_up, is_bound_to_differ }
import ./proofs/own_seats {
  calls_show_early_loans, changes_are_called, lends_last, lent_too_soon, turn_is_called,
  turn_lends_last, waits_for_own_seats,
}
import ./proofs/passed_over { losers_are_shut_out, loses_turn, turn_shuts_out_its_losers }
import ./proofs/plain_order { Ledger, ledger_is_settled, start_of }
import ./proofs/round { Round, are_open, turn_seats_one }
import ./proofs/shares { BoundedListId, spent }
import ./roll { ListId, PersonId, Roll }
import ./surplus {
  Surplus, nothing_was_wasted, surplus_is_used_up, surplus_stays_right, turn_wastes_nothing,
}
import ./turns { Opening, Turn, turn_order }

part proofs/lemmas/bench

// What became of one open seat. If the substitute is from another list, `lenders` has the order in
// which the other lists were asked.
pub data Call {
  opening: Opening,
  vacancy: Vacancy,
  called: PersonId?,
  passed_over: List<Skip> = [],
  lenders: List<Quotient> = [],
}

fn Call.of(roll: Roll, seats: [Seat], opening: Opening, vacancy: Vacancy, choice: Choice) -> Call {
  var call = Call { opening, vacancy, called: choice.called?.id, passed_over: choice.passed_over }
  if choice.called is some(called) and called.list != vacancy.list {
    call.lenders = lenders(roll, seats).filter(lender => lender.list != vacancy.list)
  }

  call
}

pub type Bench { pub readonly seats: List<Seat> }
  // Nobody fills two seats.
  // allow(slow-guard): A council has a few dozen seats at most.
  claim every i, a in @seats {
    every j, b in @seats { i == j or a.holder is none or a.holder != b.holder }
  }

pub Bench is Json

pub spec fn elected_seats(roll: Roll) -> [Seat] {
  roll.people.filter(it => it.is_elected).map(it => Seat { list: it.list, holder: it.id })
}

// The council as it was elected.
pub fn Bench.elected(roll: Roll) -> Bench {
  claim result.seats == elected_seats(roll)
  claim result.seats.size <= roll.size
  claim every person in roll.people { result.has(person.id) == person.is_elected }

  members = roll.people.filter(person => person.is_elected)
  Bench { seats: members.map(member => Seat { list: member.list, holder: member.id }) }
}

pub fn Bench.has(self, id: PersonId) -> Bool { is_seated(@seats, id) }

pub spec fn Bench.seats_filled(self) -> Size { @seats.count(seat => seat.holder is not none) }

pub fn minority_count(roll: Roll, seats: [Seat]) -> Size {
  claim result == seats.count(
    seat => seat.holder is some(id) and roll.person(id)?.details.gender == roll.rules.minority
  )

  seats.count(seat => seat.holder is some(holder) and roll.counts_for_minimum(holder))
}

// Replaces everyone who can't sit on this occasion, and returns what became of their seats.
pub fn Bench.refill(edit self, roll: Roll, occasion: Occasion) -> List<Call> {
  claim is_fair_round(roll, occasion, old @seats, @seats, result)
  claim terminates

  // A list may lend early if it still fills its own seats, which only the end of the round shows.
  // If it doesn't, the round starts over, and this time that list lends only after its own seats.
  var lend_last = List<ListId>()
  loop {
    decreases roll.lists.count(list => not lend_last.has(list.id))

    var bench = copy self
    calls = bench.take_turns(roll, occasion, lend_last)
    hasty = hasty_lender(roll, calls) else {
      self = bench
      return calls
    }

    lend_last.push(hasty)
  }
}

// A list that has lent a substitute in these calls, and hasn't filled all of its own seats.
fn hasty_lender(roll: Roll, calls: [Call]) -> ListId? {
  claim (result is none) == every list in roll.lists { not lent_too_soon(roll, calls, list.id) }
  claim if result is some(id) { roll.list(id) is not none and lent_too_soon(roll, calls, id) }

  lost = calls.filter(call => list_called(roll, call) != call.vacancy.list)
  roll.lists.first_where(list => {
    lost.any(call => call.vacancy.list == list.id)
      and lost.any(call => list_called(roll, call) == list.id)
  })?.id
}

pub fn list_called(roll: Roll, call: Call) -> ListId? { roll.person(try call.called)?.list }

fn Bench.take_turns(edit self, roll: Roll, occasion: Occasion, lend_last: [ListId]) -> List<Call> {
  claim every list in lend_last { not lent_too_soon(roll, result, list) }
  claim is_fair_round(roll, occasion, old @seats, @seats, result)
    or any list in roll.lists { lent_too_soon(roll, result, list.id) }

  var open = @vacate(roll, occasion), calls = List<Call>()
  var surplus = Surplus(roll, occasion, @seats, open)
  spec var progress =
    Progress.begin(old self, Round { roll, occasion, seats: @seats, open }, surplus, lend_last)
  while not open.is_empty() {
    invariant progress.lend_last == lend_last
    invariant progress.is_at(
      old self,
      Round { roll, occasion, seats: @seats, open },
      surplus,
      calls,
    )

    (turn, call) = decide(roll, occasion, @seats, open, surplus, lend_last)
    opening = open.remove(turn.at)
    if turn.called is some(called) { @seat(opening.seat, called.id) }
    surplus.record(roll, turn.called)
    spec after = Round { roll, occasion, seats: @seats, open }
    spec progress = progress.advance(after, surplus, turn, call)
    calls.push(call)
  }

  proof ends_fairly(progress)
  calls
}

// Settles which of the open seats is filled next, and by whom.
fn decide(
  roll: Roll,
  occasion: Occasion,
  seats: [Seat],
  open: [Opening],
  surplus: Surplus,
  lend_last: [ListId],
) -> (Turn, Call) {
  spec now = Round { roll, occasion, seats, open }
  proved require are_open(seats, open)
  claim now.allows(result.0) and reports(result.1, now, result.0)
  claim surplus.decides(now, result.0) and waits_for_own_seats(now, result.0, lend_last)

  // While the minimum is short, `reach` is the most seats that the minority can end up with.
  (held, minimum) = (minority_count(roll, seats), roll.rules.minimum)
  reach = held + open.size - surplus.seats.size
  order = turn_order(roll, occasion, seats, open, held < minimum <= reach)
  (turn, call) = turn_for(order[0], roll, occasion, seats, open, surplus, reach <= minimum)
  if turn.called is some(called)
      and lend_last.has(called.list)
      and order.first_where(at => seats[open[at].seat].list == called.list) is some(own) {
    return turn_for(own, roll, occasion, seats, open, surplus, reach <= minimum)
  }

  (turn, call)
}

// Settles who would get the open seat at this position, if it had its turn now.
fn turn_for(
  at: Size,
  roll: Roll,
  occasion: Occasion,
  seats: [Seat],
  open: [Opening],
  surplus: Surplus,
  has_none_to_spare: Bool,
) -> (Turn, Call) {
  spec now = Round { roll, occasion, seats, open }
  proved require are_open(seats, open)
  claim result.0.at == at and now.allows(result.0) and reports(result.1, now, result.0)
  claim result.0.needs_minority == (has_none_to_spare and not surplus.covers(roll, result.0.next))

  list = seats[open[at].seat].list
  plain = choose(roll, occasion, seats, Vacancy { list, needs_minority: false })
  needs_minority = has_none_to_spare and not surplus.covers(roll, plain.called)
  vacancy = Vacancy { list, needs_minority }
  choice = if needs_minority { choose(roll, occasion, seats, vacancy) } else { plain }
  turn = Turn { at, needs_minority, next: plain.called, called: choice.called }
  (turn, Call.of(roll, seats, open[at], vacancy, choice))
}

fn Bench.vacate(edit self, roll: Roll, occasion: Occasion) -> List<Opening> {
  claim @seats == vacated(roll, occasion, old @seats)
  claim result == openings(roll, occasion, old @seats) and are_open(@seats, result)
  claim every i, was in old @seats {
    @seats[i].holder == was.holder or any it in result { it.seat == i }
  }

  claim every person in roll.people {
    @has(person.id) == (old @has(person.id) and occasion.obstacle(person) is none)
  }

  var open = List<Opening>()
  for seat in 0..@seats.size {
    invariant open == openings(roll, occasion, (old @seats)[..seat])

    invariant every i, was in old @seats {
      spec must_go = was.holder is some(id)
        and roll.person(id) is some(holder)
        and occasion.obstacle(holder) is not none
      @seats[i] == if i < seat and must_go { Seat { ..was, holder: none } } else { was }
    }

    leaver = @seats[seat].holder else continue
    person = roll.person(leaver) else continue
    cause = occasion.obstacle(person) else continue
    @seats[seat].holder = none
    open.push(Opening { seat, leaver, cause })
  }

  open
}

fn Bench.seat(edit self, at: Size, newcomer: PersonId) {
  proved require at < @seats.size and @seats[at].holder is none and not @has(newcomer)
  claim @seats == (old @seats).with_item_at(at, Seat { ..old @seats[at], holder: newcomer })

  @seats[at].holder = newcomer
}
