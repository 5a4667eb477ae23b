// The open seats that the minority can't fill, whoever is passed over, since too few of them are
// free. The minimum can't count on these seats, and gains nothing by claiming them.
import ./bench { Call, minority_count }
import ./choice { Vacancy, choose, is_free }
import ./line { Seat }
import ./occasion { Occasion }
import ./proofs/account { person_called }
import ./proofs/fairness { approaches_the_minimum }
import ./proofs/round {
  Round, are_open, turn_ends_one_wait, turn_seats_one, turn_spends_the_share,
  turn_stays_in_its_pool,
}
import ./proofs/shares { BoundedListId, spent }
import ./roll { ListId, Person, Roll }
import ./turns { Opening, Turn }

part proofs/lemmas/surplus

// Where the minimum may look for someone to call in place of the next in line. That's the list of
// the next in line, or none if the minimum crosses lists, which makes them all one pool.
type Pool = ListId?

fn pool_of(roll: Roll, person: Person?) -> Pool {
  if roll.rules.minimum_crosses_lists { none } else { person?.list }
}

// Each of those seats is known by the pool that will fill it.
pub type Surplus { pub readonly seats: List<Pool> = [] }

// It's empty if the minimum is met already, since nothing depends on it then.
pub fn Surplus.new(
  roll: Roll,
  occasion: Occasion,
  take seats: List<Seat>,
  open: [Opening],
) -> Surplus {
  spec start = Round { roll, occasion, seats: old seats, open }
  proved require are_open(seats, open)
  claim result.is_right(start, start.tally(false).plain_share())

  var surplus = Surplus {}
  if minority_count(roll, seats) >= roll.rules.minimum { return surplus }

  free = roll.people.filter(person => roll.is_minority(person) and is_free(person, occasion, seats))
  var supply = free.map(person => pool_of(roll, person))
  prove free == start.waiting(true)

  // A pool fills as many seats as it does in the plain order, whichever seat has its turn first.
  spec share = start.tally(false).plain_share()
  spec var rest = share
  for done, opening in open {
    spec now = Round { roll, occasion, seats, open: open[done..] }

    invariant are_open(seats, open[done..]) and now.tally(false).is_plain_share(rest)
    invariant every pool: Pool {
      spec filled =
        demand(roll, open.size, share, pool) - demand(roll, open.size - done, rest, pool)
      surplus.seats.count_of(pool) == max(0, filled - supply_of(start, pool))
        and supply.count_of(pool) == max(0, supply_of(start, pool) - filled)
    }

    spec before = Round { roll, occasion, seats, open: open[done..] }
    next = next_in_line(roll, occasion, seats, opening)
    seats[opening.seat].holder = next?.id
    pool = pool_of(roll, next)
    if supply.find(pool) is some(at) { _ = supply.remove(at) } else { surplus.seats.push(pool) }

    proof {
      spec after = Round { roll, occasion, seats, open: open[done + 1..] }
      spec turn = Turn { at: 0, needs_minority: false, next, called: next }
      turn_spends_the_share(before, after, turn, rest)
      turn_meets_one_demand(before, after, turn, rest)
    }

    spec rest = spent(rest, next?.list)
  }

  proof no_seats_no_share(Round { roll, occasion, seats, open: open[open.size..] }, rest)
  surplus
}

// Whether the next in line can have this seat at no cost to the minority.
pub fn Surplus.covers(self, roll: Roll, next: Person?) -> Bool { @seats.has(pool_of(roll, next)) }

// Notes that an open seat went to `called`, or to nobody.
pub fn Surplus.record(edit self, roll: Roll, called: Person?) {
  claim @is_after(old self, roll, called)

  if called is some(person) and roll.is_minority(person) { return }
  if @seats.find(pool_of(roll, called)) is some(at) { _ = @seats.remove(at) }
}

// The minority gets no more of the open seats than this.
pub spec fn Surplus.room(self, open: [Opening]) -> Int { open.size - @seats.size }

// `share` is what's left of the plain share. It's only followed while no seat can cross lists.
pub spec fn Surplus.is_right(self, now: Round, share: [BoundedListId]) -> Bool {
  opaque

  spec is_idle = @seats.is_empty() and minority_count(now.roll, now.seats) >= now.roll.rules.minimum
  (now.roll.rules.minimum_crosses_lists or now.tally(false).is_plain_share(share))
    and (is_idle or now.roll.rules.minimum > 0)
    and (is_idle or every pool: Pool {
      @seats.count_of(pool)
        == max(0, demand(now.roll, now.open.size, share, pool) - supply_of(now, pool))
    })
}

// How many of the open seats a pool will fill. Those that stay empty count for the pool none.
spec fn demand(roll: Roll, open: Int, share: [BoundedListId], pool: Pool) -> Int {
  match (roll.rules.minimum_crosses_lists, pool) {
    (true, none) => open
    (true, some(_)) => 0
    (false, none) => open - share.size
    (false, some(list)) => share.count_of(list)
  }
}

spec fn supply_of(now: Round, pool: Pool) -> Int {
  now.waiting(true).count(person => pool_of(now.roll, person) == pool)
}

pub spec fn Surplus.is_after(self, before: Surplus, roll: Roll, called: Person?) -> Bool {
  spec is_used =
    not (called is some(person) and roll.is_minority(person)) and before.covers(roll, called)
  @seats.size == before.seats.size - Int(is_used) and every pool: Pool {
    @seats.count_of(pool)
      == before.seats.count_of(pool) - Int(is_used and pool == pool_of(roll, called))
  }
}

// Whether the minimum needs every seat that this person's pool is still going to fill.
pub spec fn Surplus.shuts_out(self, now: Round, person: Person?) -> Bool {
  minority_count(now.roll, now.seats) + now.open.size - @seats.size <= now.roll.rules.minimum
    and not @covers(now.roll, person)
}

pub spec fn Surplus.decides(self, now: Round, turn: Turn) -> Bool {
  turn.needs_minority == @shuts_out(now, turn.next)
}

// A turn is taken as this surplus decides, and leaves the surplus `left`.
pub spec fn Surplus.steers(self, left: Surplus, now: Round, after: Round, turn: Turn) -> Bool {
  now.leads_to(after, turn)
    and @decides(now, turn)
    and now.uses_room(turn, @room(now.open), left.room(after.open))
    and (if turn.needs_minority { now.calls_minority(turn) and now.roll.rules.minimum > 0 })
    and every pool in left.seats { @seats.has(pool) }
}

fn next_in_line(roll: Roll, occasion: Occasion, seats: [Seat], opening: Opening) -> Person? {
  vacancy = Vacancy { list: seats[opening.seat].list, needs_minority: false }
  choose(roll, occasion, seats, vacancy).called
}
