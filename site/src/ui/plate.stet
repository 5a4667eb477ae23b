// What a seat's name plate says.
import ../model/roll { Person, PersonId }
import ../model/roll_call { Reply }
import ../model/turnout { Turnout }
import ./people { name_of }

// `person` is none for an empty seat, and `replaced` is none if the seat is their own.
pub data Plate {
  person: Person?,
  is_occupied: Bool,
  replaced: PersonId? = none,
  notes: List<Note> = [],
}

// A line below the name.
pub data Note { text: Text, says_why_missing: Bool = false }

// `holder` has the seat at this position in `turnout.seats(item)`.
pub fn Plate.of(turnout: Turnout, item: Size?, seat: Size, holder: PersonId?) -> Plate {
  person = if holder is some(id) { turnout.plan.roll.person(id) } else { none }
  plate = Plate { person, is_occupied: person is some(it) and turnout.is_there_for(it.id, item) }
  if holder is some(id) and turnout.came_after_all(id) {
    plate.after_all(turnout, turnout.plan.bench_for(item).seats[seat].holder)
  } else {
    plate.as_planned(turnout, turnout.plan.replaced_by(holder, seat))
  }
}

fn Plate.as_planned(self, turnout: Turnout, replaced: PersonId?) -> Plate {
  title: Note? = if replaced is some(id) {
    Note { text: "for {name_of(turnout.plan.roll, id)}" }
  } else {
    @moved_up()
  }

  Plate { ..self, replaced, notes: [title, @why_missing(turnout)].filter_map(note => note) }
}

// The member is back in their own seat, to which the plan had called `substitute`.
fn Plate.after_all(self, turnout: Turnout, substitute: PersonId?) -> Plate {
  notes = [
    @moved_up(),
    some(Note { text: Reply.came_after_all.label }),
    @why_missing(turnout),
    sent_away(turnout, substitute),
  ]

  Plate { ..self, notes: notes.filter_map(note => note) }
}

fn Plate.moved_up(self) -> Note? {
  if @person is some(person) and not person.is_elected { Note { text: "moved up" } } else { none }
}

fn Plate.why_missing(self, turnout: Turnout) -> Note? {
  if @is_occupied { return none }
  id = try @person?.id
  reply = turnout.reply(id)
  text = if not reply.is_present {
    reply.label
  } else if turnout.is_there_at_all(id) {
    "Missed this item"
  } else {
    "Sat for no item"
  }

  Note { text, says_why_missing: true }
}

fn sent_away(turnout: Turnout, substitute: PersonId?) -> Note? {
  id = try substitute
  if turnout.reply(id) != :not_needed { return none }
  Note { text: "{name_of(turnout.plan.roll, id)}: {Reply.not_needed.label}" }
}
