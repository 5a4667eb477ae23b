// The result of the election: the lists, their candidates in order, and who has left since.
import json { Json }
import time { Date }
import unicode
import ./rules { Gender, Rules }

pub type PersonId = Int
pub type ListId = Int
pub type SeatCount = Size where it >= 1, "A council has at least one seat."

pub data CandidateList { key id: ListId, name: Text, votes: Size }

// The ways in which an office ends early, from § 24 BetrVG.
pub table Leaving  | label: Str {
  resigned         | "Resigned"
  left_company     | "Left the company"
  lost_eligibility | "Lost eligibility"
  removed          | "Removed by a court"
}

pub data Departure { how: Leaving, last_day: Date }

// What the secretary may correct about someone without changing their place on the roll.
pub data Details { name: Text, gender: Gender, email: Text = "", votes: Size? = none }

pub data Person {
  key id: PersonId,
  list: ListId,
  details: Details,
  is_elected: Bool = false,
  departure: Departure? = none,
}

pub fn Person.has_left_before(self, day: Date) -> Bool {
  @departure is some(departure) and departure.last_day < day
}

fn Person.as_of(self, day: Date) -> Person {
  if @has_left_before(day) { self } else { Person { ..self, departure: none } }
}

pub type Refusal =
  | blank_name
  | name_taken(Text)
  | council_full
  | fewer_seats_than_members
  | list_has_candidates
  | not_found

pub fn Refusal.message(self) -> Text {
  match self {
    :blank_name => "Enter a name."
    :name_taken(name) =>
      "{name} is already on the roll. If this is a namesake, add something to tell them apart."
    :council_full => "That would be more elected members than the council has seats."
    :fewer_seats_than_members => "The council can't have fewer seats than elected members."
    :list_has_candidates => "A list can only be deleted once it has no candidates."
    :not_found => "This is no longer on the roll."
  }
}

// The candidates of a list are in `people` in the order in which they're called.
pub type Roll {
  pub readonly size: SeatCount,
  pub readonly lists: List<CandidateList> = [],
  pub readonly people: List<Person> = [],
  pub rules: Rules = Rules {},
  next_id: Int = 1,
}
  claim @people.count(person => person.is_elected) <= @size
  // allow(slow-guard): Even the largest councils have only a few hundred candidates.
  claim every i, a in @people {
    every j, b in @people { i == j or a.id != b.id }
  }
  claim every person in @people { person.id < @next_id }
  // allow(slow-guard): An election has only a handful of lists.
  claim every i, a in @lists {
    every j, b in @lists { i == j or a.id != b.id }
  }
  claim every list in @lists { list.id < @next_id }
  // allow(slow-guard): As above.
  claim every person in @people {
    any list in @lists { list.id == person.list }
  }

pub Roll is Json

pub fn Roll.new(size: SeatCount) -> Roll { Roll { size } }

pub fn Roll.person(self, id: PersonId) -> Person? { @people.first_where(person => person.id == id) }

pub fn Roll.list(self, id: ListId) -> CandidateList? { @lists.first_where(list => list.id == id) }

pub fn Roll.candidates(self, list: ListId) -> List<Person> {
  @people.filter(person => person.list == list)
}

// Of two candidates on one list, the one with the lower place is called first.
pub fn Roll.place(self, id: PersonId) -> Size {
  claim every at, person in @people { (result == at) == (person.id == id) }

  @people.find_where(person => person.id == id) else @people.size
}

pub fn Roll.list_place(self, id: ListId) -> Size {
  @lists.find_where(list => list.id == id) else @lists.size
}

pub fn Roll.is_minority(self, person: Person) -> Bool { person.details.gender == @rules.minority }

pub fn Roll.counts_for_minimum(self, id: PersonId) -> Bool {
  @person(id) is some(person) and @is_minority(person)
}

pub fn Roll.elected_count(self) -> Size { @people.count(person => person.is_elected) }

// The roll without the departures that were still to come on this day.
pub fn Roll.as_of(self, day: Date) -> Roll {
  claim result.size == @size and result.lists == @lists and result.rules == @rules
  claim result.people.size == @people.size and every at, person in @people {
    spec is_gone = person.departure is some(departure) and departure.last_day < day
    result.people[at] == if is_gone { person } else { Person { ..person, departure: none } }
  }

  Roll { ..self, people: @people.map(person => person.as_of(day)) }
}

pub fn Roll.resize(edit self, size: SeatCount) {
  if size < @elected_count() { fail Refusal.fewer_seats_than_members }
  @size = size
}

pub fn Roll.add_list(edit self, name: Str, votes: Size) -> ignorable ListId {
  check_name(name, @lists.map(list => list.name))
  @lists.push(CandidateList { id: @next_id, name, votes })
  @next_id += 1
  @next_id - 1
}

pub fn Roll.correct_list(edit self, id: ListId, name: Str, votes: Size) {
  check_name(name, @lists.filter(list => list.id != id).map(list => list.name))
  at = @list_position(id)
  @lists[at] = CandidateList { id, name, votes }
}

pub fn Roll.remove_list(edit self, id: ListId) {
  if @people.any(person => person.list == id) { fail Refusal.list_has_candidates }
  @lists.retain(list => list.id != id)
}

// Puts a list just before another, or last.
pub fn Roll.move_list(edit self, id: ListId, before: ListId?) {
  from = @list_position(id)
  moved = @lists.remove(from)
  to = @lists.find_where(list => list.id == before) else @lists.size
  @lists.insert(to, moved)
}

// Adds a candidate at the end of a list.
pub fn Roll.add_person(edit self, list: ListId, details: Details) -> ignorable PersonId {
  if @list(list) is none { fail Refusal.not_found }
  check_name(details.name, @people.map(person => person.details.name))
  @people.push(Person { id: @next_id, list, details })
  @next_id += 1
  @next_id - 1
}

pub fn Roll.correct_person(edit self, id: PersonId, details: Details) {
  others = @people.filter(person => person.id != id)
  check_name(details.name, others.map(person => person.details.name))
  at = @position(id)
  @people[at].details = details
}

pub fn Roll.set_elected(edit self, id: PersonId, is_elected: Bool) {
  at = @position(id)
  takes_a_seat = is_elected and not @people[at].is_elected
  if takes_a_seat and @elected_count() >= @size { fail Refusal.council_full }
  @people[at].is_elected = is_elected
}

pub fn Roll.set_departure(edit self, id: PersonId, departure: Departure?) {
  claim succeeds == (old @person(id) is not none)
  claim every person in @people { person.id != id or person.departure == departure }

  // A departure changes nothing about the days on which the person was still in office.
  claim every day: Date {
    spec was_in_office = every person in old @people {
      person.id != id or not person.has_left_before(day)
    }

    if was_in_office and departure is some(new) and day <= new.last_day {
      identical(@as_of(day), old @as_of(day))
    }
  }

  at = @position(id)
  @people[at].departure = departure
}

pub fn Roll.remove_person(edit self, id: PersonId) {
  at = @position(id)
  _ = @people.remove(at)
}

// Puts a candidate just before another, or last on their list.
pub fn Roll.move_person(edit self, id: PersonId, before: PersonId?) {
  from = @position(id)
  moved = @people.remove(from)
  to = @people.find_where(person => person.id == before) else @people.size
  @people.insert(to, moved)
}

// Orders a list's candidates by their own votes, as in an election with a single list. Those who
// tie stay in the order that they had, since only a lot can part them.
pub fn Roll.order_by_votes(edit self, list: ListId) {
  @people.sort_by(person => if person.list == list { -(person.details.votes else 0) } else { 0 })
}

pub fn Roll.is_in_vote_order(self, list: ListId) -> Bool {
  votes = @candidates(list).filter_map(person => person.details.votes)
  every at in 1..votes.size { votes[at - 1] >= votes[at] }
}

fn Roll.position(self, id: PersonId) -> Size {
  @people.find_where(person => person.id == id) else fail Refusal.not_found
}

fn Roll.list_position(self, id: ListId) -> Size {
  @lists.find_where(list => list.id == id) else fail Refusal.not_found
}

// Someone who was entered twice could be given two seats, so names have to differ.
fn check_name(name: Str, taken: [Text]) {
  if unicode.trim(name).is_empty() { fail Refusal.blank_name }
  name_key = unicode.name_key(name)
  if taken.first_where(other => unicode.name_key(other) == name_key) is some(other) {
    fail Refusal.name_taken(other)
  }
}
