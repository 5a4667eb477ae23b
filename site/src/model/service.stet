// When each substitute really sat. There's no place here for why anyone was absent.
import time { Date }
import ./council { Council }
import ./meetings { Meeting, MeetingId, Meetings }
import ./roll { PersonId }
import ./turnout { Turnout }

// The positions of the items for which a substitute had this person's seat.
pub data Cover { replaced: PersonId?, items: List<Size> }

// One substitute's part in one held meeting.
pub data Stint {
  person: PersonId,
  meeting: MeetingId,
  day: Date,
  agenda_size: Size,
  covers: List<Cover>,
}

// Each substitute's stints, latest first. Those who sat most recently come first too.
pub fn stints_by_person(meetings: Meetings) -> Map<PersonId, List<Stint>> {
  var found = Map<PersonId, List<Stint>>()
  for stint in all_stints(meetings) { found.get_or_insert(stint.person, []).push(stint) }
  found
}

fn all_stints(meetings: Meetings) -> List<Stint> {
  meetings.by_date().reversed().flat_map(((id, meeting)) => stints_at(id, meeting))
}

fn stints_at(id: MeetingId, meeting: Meeting) -> List<Stint> {
  plan = meeting.record else return []
  turnout = Turnout { plan, roll_call: meeting.roll_call }
  turnout.substitutes().map(person => Stint {
    person: person.id,
    meeting: id,
    day: meeting.notice.day,
    agenda_size: plan.items.size,
    covers: covers_of(turnout, person.id),
  })
}

// A substitute for single items can have a different seat for each.
fn covers_of(turnout: Turnout, person: PersonId) -> List<Cover> {
  plan = turnout.plan
  if plan.items.is_empty() {
    return [Cover { replaced: plan.replaced_at(person, none), items: [] }]
  }

  var items = Map<PersonId?, List<Size>>()
  for at in turnout.items_for(person) {
    items.get_or_insert(plan.replaced_at(person, at), []).push(at)
  }

  items.map((replaced, positions) => Cover { replaced, items: positions })
}

// Everyone's latest name, including those who are now only in a record.
pub fn latest_names(council: Council) -> Map<PersonId, Text> {
  var names = Map<PersonId, Text>()
  for (_, meeting) in council.meetings.by_date() {
    record = meeting.record else continue
    for person in record.roll.people { names[person.id] = person.details.name }
  }

  for id, name in council.removed_names { names[id] = name }
  for person in council.roll.people { names[person.id] = person.details.name }
  names
}
