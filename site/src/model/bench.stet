// The council's seats, and how they're refilled when some of those in them can't sit.
import json { Json }
import ./account { is_right_call, needs_are_real, openings, person_called, replays, vacated }
import ./choice { Skip, Vacancy, Choice, choose, is_seated }
import ./fairness {
  is_fair_round, is_settled, keeps_the_order, one_more_keeps_the_order, seats_the_able,
}
import ./line { Quotient, Seat, lenders }
import ./occasion { Occasion }
import ./roll { Person, PersonId, Roll }
import ./surplus { Surplus }
import ./turns { Opening, minority_count, next_turn }

// What became of one open seat. If the substitute is from another list, `lenders` has the order in
// which the other lists were asked.
pub data Call {
  opening: Opening,
  vacancy: Vacancy,
  called: PersonId?,
  passed_over: List<Skip> = [],
  lenders: List<Quotient> = [],
}

fn Call.of(roll: Roll, seats: [Seat], opening: Opening, vacancy: Vacancy, choice: Choice) -> Call {
  var call = Call { opening, vacancy, called: choice.called?.id, passed_over: choice.passed_over }
  if choice.called is some(called) and called.list != vacancy.list {
    call.lenders = lenders(roll, seats).filter(lender => lender.list != vacancy.list)
  }

  call
}

pub type Bench { pub readonly seats: List<Seat> }
  // Nobody fills two seats.
  // allow(slow-guard): A council has a few dozen seats at most.
  claim every i, a in @seats {
    every j, b in @seats { i == j or a.holder is none or a.holder != b.holder }
  }

pub Bench is Json

pub spec fn elected_seats(roll: Roll) -> [Seat] {
  roll.people.filter(it => it.is_elected).map(it => Seat { list: it.list, holder: it.id })
}

// The council as it was elected.
pub fn Bench.elected(roll: Roll) -> Bench {
  claim result.seats == elected_seats(roll)
  claim result.seats.size <= roll.size
  claim every person in roll.people { result.has(person.id) == person.is_elected }

  members = roll.people.filter(person => person.is_elected)
  Bench { seats: members.map(member => Seat { list: member.list, holder: member.id }) }
}

pub fn Bench.has(self, id: PersonId) -> Bool { is_seated(@seats, id) }

pub fn Bench.attendance(self) -> Size { @seats.count(seat => seat.holder is not none) }

spec fn are_open(seats: [Seat], open: [Opening]) -> Bool {
  every i, a in open {
    a.seat < seats.size
      and seats[a.seat].holder is none
      and every j, b in open { i == j or a.seat != b.seat }
  }
}

// Replaces everyone who can't sit on this occasion, and returns what became of their seats.
pub fn Bench.refill(edit self, roll: Roll, occasion: Occasion) -> List<Call> {
  claim is_fair_round(roll, occasion, old @seats, @seats, result)

  var open = @vacate(roll, occasion), calls = List<Call>()
  var surplus = Surplus(roll, occasion, @seats, open)
  spec (start, all_open) = (@seats, open)
  while not open.is_empty() {
    invariant @seats.size == old @seats.size and are_open(@seats, open)
    invariant seats_the_able(roll, occasion, old @seats, @seats)
    invariant keeps_the_order(roll, occasion, old @seats, @seats, surplus.room(roll, open))
    invariant every i, was in old @seats {
      was.holder is none or is_settled(roll, occasion, @seats, i) or any it in open { it.seat == i }
    }

    invariant is_permutation(calls.map(call => call.opening) + open, all_open)
    invariant replays(roll, occasion, start, @seats, calls)
    invariant needs_are_real(roll, @seats, calls, surplus.room(roll, open))

    spec (before, room_before) = (@seats, surplus.room(roll, open))

    // While the minimum is short, `reach` is the most seats that the minority can end up with.
    (held, minimum) = (minority_count(roll, @seats), roll.rules.minimum)
    reach = held + open.size - surplus.seats.size
    turn = next_turn(roll, occasion, @seats, open, held < minimum <= reach)
    opening = open.remove(turn)
    needs_minority = reach <= minimum and not surplus.covers(roll, occasion, @seats, opening)
    vacancy = Vacancy { list: @seats[opening.seat].list, needs_minority }
    choice = choose(roll, occasion, @seats, vacancy)
    calls.push(Call.of(roll, @seats, opening, vacancy, choice))
    prove person_called(roll, calls[calls.size - 1]) == choice.called
    prove is_right_call(roll, occasion, before, calls[calls.size - 1])
    surplus.record(roll, choice.called)

    if choice.called is some(called) {
      @seat(roll, opening.seat, called)
      proof one_more_keeps_the_order(
        roll,
        occasion,
        old @seats,
        before,
        @seats,
        called,
        room_before,
        surplus.room(roll, open),
      )
    }

    prove @seats.with_item_at(opening.seat, before[opening.seat]) == before
  }

  // It isn't proved that each list fills as many seats as in the plain order, so that's checked.
  if not roll.rules.minimum_crosses_lists and not surplus.seats.is_empty() {
    panic("a list filled fewer seats than it does in the plain order")
  }

  calls
}

fn Bench.vacate(edit self, roll: Roll, occasion: Occasion) -> List<Opening> {
  claim @seats == vacated(roll, occasion, old @seats)
  claim result == openings(roll, occasion, old @seats) and are_open(@seats, result)
  claim every i, was in old @seats {
    @seats[i].holder == was.holder or any it in result { it.seat == i }
  }

  claim every person in roll.people {
    @has(person.id) == (old @has(person.id) and occasion.obstacle(person) is none)
  }

  var open = List<Opening>()
  for seat in 0..@seats.size {
    invariant @seats.size == old @seats.size and are_open(@seats, open)
    invariant open == openings(roll, occasion, (old @seats)[..seat])
    invariant every opening in open { opening.seat < seat }
    invariant every i, was in old @seats {
      @seats[i].holder == was.holder or any it in open { it.seat == i }
    }

    invariant every i, was in old @seats {
      spec must_go = was.holder is some(id)
        and roll.person(id) is some(holder)
        and occasion.obstacle(holder) is not none
      @seats[i] == if i < seat and must_go { Seat { ..was, holder: none } } else { was }
    }

    leaver = @seats[seat].holder else continue
    person = roll.person(leaver) else continue
    cause = occasion.obstacle(person) else continue
    @seats[seat].holder = none
    open.push(Opening { seat, leaver, cause })
  }

  prove every person in roll.people { roll.person(person.id) == person }
  open
}

fn Bench.seat(edit self, roll: Roll, at: Size, newcomer: Person) {
  proved require at < @seats.size and @seats[at].holder is none
  proved require roll.people.has(newcomer) and not @has(newcomer.id)
  claim @seats == (old @seats).with_item_at(at, Seat { ..old @seats[at], holder: newcomer.id })
  claim every person in roll.people {
    @has(person.id) == (old @has(person.id) or person == newcomer)
  }

  claim minority_count(roll, @seats) <= minority_count(roll, old @seats) + 1

  @seats[at].holder = newcomer.id
}
