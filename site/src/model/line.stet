// The order in which substitutes are considered for a seat, from § 25 (2) BetrVG.
import ./roll { CandidateList, ListId, Person, PersonId, Roll }
import ./rules { Exhaustion }

// A seat belongs to the list that won it, whoever sits in it.
pub data Seat { list: ListId, holder: PersonId? }

// A list's claim to its nth seat under d'Hondt's method, which is its votes divided by n.
pub data Quotient { list: ListId, votes: Size, divisor: Int }

pub fn Quotient.beats(self, other: Quotient) -> Bool {
  i128(@votes) * other.divisor > i128(other.votes) * @divisor
}

// All that settles which of two lists lends first, apart from the seats that they hold.
pub spec data Lending { lists: List<CandidateList>, exhaustion: Exhaustion }

pub spec fn Lending.of(roll: Roll) -> Lending {
  Lending { lists: roll.lists, exhaustion: roll.rules.exhaustion }
}

pub spec fn Lending.place(self, list: ListId) -> Int {
  @lists.find_where(it => it.id == list) else @lists.size
}

pub spec fn Lending.votes(self, list: ListId) -> Int {
  claim result >= 0

  if @lists.get(@place(list)) is some(found) { found.votes } else { 0 }
}

// Whether list `a` has a better claim to an nth seat than list `b` has to an mth.
pub spec fn Lending.prefers(self, a: ListId, n: Int, b: ListId, m: Int) -> Bool {
  opaque

  if @exhaustion == :listed_order or @votes(a) * m == @votes(b) * n {
    @place(a) < @place(b)
  } else {
    @votes(a) * m > @votes(b) * n
  }
}

pub proof fn prefers_one(lending: Lending, a: ListId, n: Int, b: ListId, m: Int) {
  claim not (lending.prefers(a, n, b, m) and lending.prefers(b, m, a, n))
}

pub spec fn held_by(roll: Roll, seats: [Seat], list: ListId) -> Int {
  seats.count(seat => list_in_possession(roll, seat) == list)
}

pub spec fn lends_before(roll: Roll, seats: [Seat], a: ListId, b: ListId) -> Bool {
  Lending.of(roll).prefers(a, held_by(roll, seats, a) + 1, b, held_by(roll, seats, b) + 1)
}

// Each list's claim to one more seat, in the order in which the lists lend their substitutes. Lists
// that tie stay in the order that was entered.
pub fn lenders(roll: Roll, seats: [Seat]) -> List<Quotient> {
  claim every list in roll.lists {
    any quotient in result { quotient.list == list.id }
  }

  claim every j in 0..result.size {
    every i in 0..j { lends_before(roll, seats, result[i].list, result[j].list) }
  }

  var quotients = roll.lists.map(list => {
    held = seats.count(seat => list_in_possession(roll, seat) == list.id)
    Quotient { list: list.id, votes: list.votes, divisor: held + 1 }
  })

  if roll.rules.exhaustion != :listed_order { quotients.sort_with((a, b) => a.beats(b)) }
  quotients
}

// A borrowed substitute counts for the lender, so that the next loan goes by the next quotient.
pub fn list_in_possession(roll: Roll, seat: Seat) -> ListId {
  holder = seat.holder else return seat.list
  roll.person(holder)?.list else seat.list
}

// Whether `a` has to be considered before `b` for a seat of this list.
pub spec fn is_ahead(roll: Roll, seats: [Seat], list: ListId, a: Person, b: Person) -> Bool {
  if a.list == b.list {
    roll.place(a.id) < roll.place(b.id)
  } else {
    a.list == list or (b.list != list and lends_before(roll, seats, a.list, b.list))
  }
}

// Every substitute, in the order in which they're considered for a seat of this list.
pub fn line_for(roll: Roll, seats: [Seat], list: ListId) -> List<Person> {
  claim every person in result { roll.people.has(person) and not person.is_elected }
  claim every person in roll.people { person.is_elected or result.has(person) }
  claim every i, a in result {
    every j, b in result { is_ahead(roll, seats, list, a, b) == (i < j) }
  }

  order = lenders(roll, seats).map(quotient => quotient.list)
  prove every a in roll.people {
    every b in roll.people {
      if a.list != b.list {
        is_ahead(roll, seats, list, a, b) == (rank(a.list, list, order) < rank(b.list, list, order))
          and rank(a.list, list, order) != rank(b.list, list, order)
      }
    }
  } by {
    prefers_one(
      Lending.of(roll),
      a.list,
      held_by(roll, seats, a.list) + 1,
      b.list,
      held_by(roll, seats, b.list) + 1,
    )
  }

  var line = roll.people.filter(person => not person.is_elected)
  line.sort_by(person => (rank(person.list, list, order), roll.place(person.id)))
  line
}

fn rank(list: ListId, own_list: ListId, order: [ListId]) -> Int {
  if list == own_list { -1 } else { order.find(list) else order.size }
}
