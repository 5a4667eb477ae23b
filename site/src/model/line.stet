// The order in which substitutes are considered for a seat, from § 25 (2) BetrVG.
import ./roll { ListId, Person, PersonId, Roll }

// A seat belongs to the list that won it, whoever sits in it.
pub data Seat { list: ListId, holder: PersonId? }

// A list's claim to its nth seat under d'Hondt's method, which is its votes divided by n.
pub data Quotient { list: ListId, votes: Size, divisor: Int }

pub fn Quotient.beats(self, other: Quotient) -> Bool {
  i128(@votes) * other.divisor > i128(other.votes) * @divisor
}

// Each list's claim to one more seat, in the order in which the lists lend their substitutes. Lists
// that tie stay in the order that was entered.
pub fn lenders(roll: Roll, seats: [Seat]) -> List<Quotient> {
  var quotients = roll.lists.map(list => {
    held = seats.count(seat => list_in_possession(roll, seat) == list.id)
    Quotient { list: list.id, votes: list.votes, divisor: held + 1 }
  })

  if roll.rules.exhaustion != :listed_order { quotients.sort_with((a, b) => a.beats(b)) }
  quotients
}

// A borrowed substitute counts for the lender, so that the next loan goes by the next quotient.
fn list_in_possession(roll: Roll, seat: Seat) -> ListId {
  holder = seat.holder else return seat.list
  roll.person(holder)?.list else seat.list
}

// Whether `a` has to be considered before `b` for a seat of this list, however the lists lend.
pub spec fn is_ahead(roll: Roll, list: ListId, a: Person, b: Person) -> Bool {
  if a.list == b.list { roll.place(a.id) < roll.place(b.id) } else { a.list == list }
}

// Every substitute, in the order in which they're considered for a seat of this list.
pub fn line_for(roll: Roll, seats: [Seat], list: ListId) -> List<Person> {
  claim every person in result { roll.people.has(person) and not person.is_elected }
  claim every person in roll.people { person.is_elected or result.has(person) }
  claim every i, a in result {
    every j, b in result {
      if is_ahead(roll, list, a, b) { i < j }
    }
  }

  order = lenders(roll, seats).map(quotient => quotient.list)
  var line = roll.people.filter(person => not person.is_elected)
  line.sort_by(person => (rank(person.list, list, order), roll.place(person.id)))
  line
}

fn rank(list: ListId, own_list: ListId, order: [ListId]) -> Int {
  if list == own_list { -1 } else { order.find(list) else order.size }
}
