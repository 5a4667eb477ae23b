// The open seats that the minority can't fill, whoever is passed over, since too few of them are
// free. The minimum can't count on these seats, and gains nothing by claiming them.
import ./choice { Vacancy, choose, is_free }
import ./line { Seat }
import ./occasion { Occasion }
import ./roll { ListId, Person, Roll }
import ./round { Round, Turn }
import ./turns { Opening, minority_count }

// Where the minimum may look for someone to call in place of the next in line. That's the list of
// the next in line, or none if the minimum crosses lists, which makes them all one pool.
type Pool = ListId?

fn pool_of(roll: Roll, person: Person?) -> Pool {
  if roll.rules.minimum_crosses_lists { none } else { person?.list }
}

// Each of those seats is known by the pool that will fill it.
pub type Surplus { pub readonly seats: List<Pool> = [] }

// It's empty if the minimum is met already, since nothing depends on it then.
pub fn Surplus.new(
  roll: Roll,
  occasion: Occasion,
  take seats: List<Seat>,
  open: [Opening],
) -> Surplus {
  var surplus = Surplus {}
  if minority_count(roll, seats) >= roll.rules.minimum { return surplus }

  free = roll.people.filter(person => roll.is_minority(person) and is_free(person, occasion, seats))
  var supply = free.map(person => pool_of(roll, person))

  // A pool fills as many seats as it does in the plain order, whichever seat has its turn first.
  for opening in open {
    next = next_in_line(roll, occasion, seats, opening)
    seats[opening.seat].holder = next?.id
    pool = pool_of(roll, next)
    if supply.find(pool) is some(at) { _ = supply.remove(at) } else { surplus.seats.push(pool) }
  }

  surplus
}

// Whether the next in line can have this seat at no cost to the minority.
pub fn Surplus.covers(self, roll: Roll, next: Person?) -> Bool {
  if roll.rules.minimum_crosses_lists { return not @seats.is_empty() }
  @seats.has(pool_of(roll, next))
}

// Notes that an open seat went to `called`, or to nobody.
pub fn Surplus.record(edit self, roll: Roll, called: Person?) {
  if called is some(person) and roll.is_minority(person) { return }
  if @seats.find(pool_of(roll, called)) is some(at) { _ = @seats.remove(at) }
}

// The minority gets no more of the open seats than this. Where the minimum crosses lists, the
// proofs can do without the surplus, and so without a check that it was used up.
pub spec fn Surplus.room(self, roll: Roll, open: [Opening]) -> Int {
  if roll.rules.minimum_crosses_lists { open.size } else { open.size - @seats.size }
}

// Whether the minimum needs every seat that this person's pool is still going to fill.
pub spec fn Surplus.shuts_out(self, now: Round, person: Person?) -> Bool {
  minority_count(now.roll, now.seats) + now.open.size - @seats.size <= now.roll.rules.minimum
    and not @covers(now.roll, person)
}

pub spec fn Surplus.decides(self, now: Round, turn: Turn) -> Bool {
  turn.needs_minority == @shuts_out(now, turn.next)
}

fn next_in_line(roll: Roll, occasion: Occasion, seats: [Seat], opening: Opening) -> Person? {
  vacancy = Vacancy { list: seats[opening.seat].list, needs_minority: false }
  choose(roll, occasion, seats, vacancy).called
}
