// The council's seats, and how they're refilled when some of those in them can't sit.
import ./choice { Skip, Vacancy, choose, is_free, is_seated }
import ./line { Quotient, Seat, lenders }
import ./occasion { Occasion }
import ./roll { PersonId, Roll }
import ./turns { Opening, minority_count, next_turn }

// What became of one open seat. If the substitute is from another list, `lenders` has the order in
// which the other lists were asked.
pub data Call {
  opening: Opening,
  vacancy: Vacancy,
  called: PersonId?,
  passed_over: List<Skip> = [],
  lenders: List<Quotient> = [],
}

pub type Bench { pub readonly seats: List<Seat> }
  // Nobody fills two seats.
  claim every i, a in @seats {
    every j, b in @seats { i == j or a.holder is none or a.holder != b.holder }
  }

// The council as it was elected.
pub fn Bench.elected(roll: Roll) -> Bench {
  claim result.seats.size <= roll.size
  claim every person in roll.people { result.has(person.id) == person.is_elected }

  members = roll.people.filter(person => person.is_elected)
  Bench { seats: members.map(member => Seat { list: member.list, holder: member.id }) }
}

pub fn Bench.has(self, id: PersonId) -> Bool { is_seated(@seats, id) }

pub fn Bench.attendance(self) -> Size { @seats.count(seat => seat.holder is not none) }

// Replaces everyone who can't sit on this occasion, and returns what became of their seats.
pub fn Bench.refill(edit self, roll: Roll, occasion: Occasion) -> List<Call> {
  claim @seats.size == old @seats.size

  var open = @vacate(roll, occasion), calls = List<Call>()
  while not open.is_empty() {
    turn = next_turn(roll, occasion, @seats, open)
    opening = open.remove(turn)
    needs_minority = minority_count(roll, @seats) + open.size < roll.rules.minimum
    calls.push(@fill(roll, occasion, opening, needs_minority))
  }

  calls
}

fn Bench.vacate(edit self, roll: Roll, occasion: Occasion) -> List<Opening> {
  var open = List<Opening>()
  for seat in 0..@seats.size {
    leaver = @seats[seat].holder else continue
    person = roll.person(leaver) else continue
    cause = occasion.obstacle(person) else continue
    @seats[seat].holder = none
    open.push(Opening { seat, leaver, cause })
  }

  open
}

fn Bench.fill(
  edit self,
  roll: Roll,
  occasion: Occasion,
  opening: Opening,
  needs_minority: Bool,
) -> Call {
  vacancy = Vacancy { list: @seats[opening.seat].list, needs_minority }
  choice = choose(roll, occasion, @seats, vacancy)
  var call = Call { opening, vacancy, called: choice.called?.id, passed_over: choice.passed_over }
  if choice.called is some(called) and called.list != vacancy.list {
    call.lenders = lenders(roll, @seats).filter(lender => lender.list != vacancy.list)
  }

  @seats[opening.seat].holder = call.called
  call
}
