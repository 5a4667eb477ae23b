// Choosing the substitute for one seat, and noting why those ahead of them were passed over.
import ./line { Seat, is_ahead, line_for }
import ./occasion { Obstacle, Occasion }
import ./roll { ListId, Person, PersonId, Roll }

pub type Reason = unable(Obstacle) | already_seated | gender_minimum

pub data Skip { key person: PersonId, reason: Reason }

// One seat to fill. `needs_minority` says that the gender minimum depends on who gets it.
pub data Vacancy { list: ListId, needs_minority: Bool }

pub data Choice { called: Person?, passed_over: List<Skip> }

pub fn is_seated(seats: [Seat], id: PersonId) -> Bool { seats.any(seat => seat.holder == id) }

// Whether someone could take a seat right now.
pub fn is_free(person: Person, occasion: Occasion, seats: [Seat]) -> Bool {
  claim result
    != (person.is_elected
      or occasion.obstacle(person) is not none
      or any seat in seats { seat.holder == person.id })

  not person.is_elected and occasion.obstacle(person) is none and not is_seated(seats, person.id)
}

// Whether this is whom the rules give the seat to.
pub spec fn is_right_choice(
  roll: Roll,
  occasion: Occasion,
  seats: [Seat],
  vacancy: Vacancy,
  choice: Person?,
) -> Bool {
  spec crosses = vacancy.needs_minority and roll.rules.minimum_crosses_lists
  if choice is some(called) {
    spec is_needed = vacancy.needs_minority and roll.is_minority(called)
    roll.people.has(called)
      and is_free(called, occasion, seats)
      and (called.list == vacancy.list
        or roll.rules.exhaustion != :leave_empty
        or (crosses and is_needed))
      and every other in roll.people {
        spec is_in_reach = crosses or (vacancy.needs_minority and other.list == called.list)
        if is_free(other, occasion, seats) {
          // A substitute who could sit only loses their turn to the minimum, and does if it needs
          // that.
          if is_ahead(roll, seats, vacancy.list, other, called) {
            is_in_reach and is_needed and not roll.is_minority(other)
          } else {
            is_needed or not (is_in_reach and roll.is_minority(other))
          }
        }
      }
  } else {
    every other in roll.people {
      if is_free(other, occasion, seats) {
        other.list != vacancy.list
          and roll.rules.exhaustion == :leave_empty
          and not (crosses and roll.is_minority(other))
      }
    }
  }
}

// Those who are named as passed over are just the substitutes who had a better right to the seat,
// and each reason is true.
pub spec fn explains(
  roll: Roll,
  occasion: Occasion,
  seats: [Seat],
  vacancy: Vacancy,
  choice: Choice,
) -> Bool {
  spec names_everyone = every person in roll.people {
    spec had_right = if choice.called is some(called) {
      is_ahead(roll, seats, vacancy.list, person, called)
    } else {
      person.list == vacancy.list or roll.rules.exhaustion != :leave_empty
    }

    (had_right and not person.is_elected)
      == any skip in choice.passed_over { skip.person == person.id }
  }

  names_everyone and every skip in choice.passed_over {
    roll.person(skip.person) is some(person) and match skip.reason {
      :unable(obstacle) => occasion.records(person, obstacle)
      :already_seated => is_seated(seats, person.id)
      :gender_minimum => vacancy.needs_minority
        and choice.called is some(called)
        and roll.is_minority(called)
        and not roll.is_minority(person)
        and is_free(person, occasion, seats)
    }
  }
}

pub fn choose(roll: Roll, occasion: Occasion, seats: [Seat], vacancy: Vacancy) -> Choice {
  claim is_right_choice(roll, occasion, seats, vacancy, result.called)
  claim explains(roll, occasion, seats, vacancy, result)

  line = line_for(roll, seats, vacancy.list)
  if pick(line, roll, occasion, seats, vacancy) is some(at) {
    passed_over = line[..at].map(person => pass_over(person, occasion, seats))
    return Choice { called: line[at], passed_over }
  }

  considered = line.filter(person => may_fill(roll, vacancy, person))
  Choice { called: none, passed_over: considered.map(person => pass_over(person, occasion, seats)) }
}

// Whether the rule on exhausted lists lets someone have this seat.
fn may_fill(roll: Roll, vacancy: Vacancy, person: Person) -> Bool {
  person.list == vacancy.list or roll.rules.exhaustion != :leave_empty
}

// Returns the position in `line` of the one to call.
fn pick(line: [Person], roll: Roll, occasion: Occasion, seats: [Seat], vacancy: Vacancy) -> Size? {
  next = line.find_where(it => is_free(it, occasion, seats) and may_fill(roll, vacancy, it))
  if not vacancy.needs_minority { return next }

  preferred =
    line.find_where(it => is_free(it, occasion, seats) and roll.is_minority(it)) else return next
  is_on_list_in_turn = next is some(at) and line[at].list == line[preferred].list
  if is_on_list_in_turn or roll.rules.minimum_crosses_lists { preferred } else { next }
}

fn pass_over(person: Person, occasion: Occasion, seats: [Seat]) -> Skip {
  reason: Reason = if occasion.obstacle(person) is some(obstacle) {
    :unable(obstacle)
  } else if is_seated(seats, person.id) {
    :already_seated
  } else {
    :gender_minimum
  }

  Skip { person: person.id, reason }
}
