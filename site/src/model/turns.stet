// Which of several open seats is filled next. The gender minimum only forces a choice once no later
// seat could meet it, so the seats that go last are the ones that bear it. The claims about a
// bench hold whatever order is given here.
import ./choice { is_free }
import ./line { Quotient, Seat }
import ./occasion { Obstacle, Occasion }
import ./roll { Person, PersonId, Roll }

pub data Opening { seat: Size, leaver: PersonId, cause: Obstacle }

// `at` is a position among the open seats. `next` would get that seat if there were no minimum.
pub data Turn { at: Size, needs_minority: Bool, next: Person?, called: Person? }

type Stage = cannot_meet_minimum | can_meet_minimum | borrows

// Returns the positions in `open`, starting with the seat whose turn it is. The minimum is pending
// if it isn't met yet, and this round can meet it.
pub fn turn_order(
  roll: Roll,
  occasion: Occasion,
  seats: [Seat],
  open: [Opening],
  is_minimum_pending: Bool,
) -> List<Size> {
  claim every at in 0..open.size { result.has(at) }

  quotients = open.map(opening => quotient_of(roll, seats, opening.seat))
  ranks = List.filled_by(open.size, at => {
    stage = stage_of(roll, occasion, seats, open, open[at], is_minimum_pending)
    weakness = quotients.count(other => other.beats(quotients[at]))
    was_minority = roll.counts_for_minimum(open[at].leaver)
    (Int(stage), was_minority, weakness, roll.list_place(quotients[at].list))
  })

  List.filled_by(open.size, at => Size(at)).sorted_by(at => ranks[at])
}

fn stage_of(
  roll: Roll,
  occasion: Occasion,
  seats: [Seat],
  open: [Opening],
  opening: Opening,
  is_minimum_pending: Bool,
) -> Stage {
  list = seats[opening.seat].list
  free = roll.candidates(list).filter(person => is_free(person, occasion, seats))

  // A seat that has to borrow goes last, so that each list serves its own seats before it lends.
  // While the minimum is pending, that would make it bear the minimum, which is only right if the
  // minority left it and it can reach every list.
  should_bear = roll.rules.minimum_crosses_lists and roll.counts_for_minimum(opening.leaver)
  if free.is_empty() and (not is_minimum_pending or should_bear) { return :borrows }

  open_on_list = open.count(other => seats[other.seat].list == list)
  if free.count(person => roll.is_minority(person)) < open_on_list {
    :cannot_meet_minimum
  } else {
    :can_meet_minimum
  }
}

// The quotient with which a list won this seat.
fn quotient_of(roll: Roll, seats: [Seat], seat: Size) -> Quotient {
  list = seats[seat].list
  divisor = seats[..seat + 1].count(other => other.list == list)
  Quotient { list, votes: roll.list(list)?.votes else 0, divisor }
}
