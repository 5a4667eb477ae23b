// When each substitute really sat. There's no place here for why anyone was absent.
import time { Date }
import ./council { Council }
import ./meetings { Meeting, MeetingId, Meetings }
import ./roll { PersonId }
import ./roll_call
import ./turnout { Turnout, was_present }

// The positions of the items for which a substitute had this person's seat.
pub data Cover { replaced: PersonId?, items: List<Size> }

// One substitute's part in one held meeting.
pub data Stint {
  person: PersonId,
  meeting: MeetingId,
  day: Date,
  agenda_size: Size,
  covers: List<Cover>,
}

// Whether the record has this person as a substitute, and they were there for some of the meeting.
spec fn sat_in(meeting: Meeting, person: PersonId) -> Bool {
  opaque

  meeting.record is some(plan)
    and plan.roll.person(person) is not none
    and not plan.in_office.bench.has(person)
    and if plan.items.is_empty() {
      was_present(plan, meeting.items, meeting.roll_call, person, none)
    } else {
      any at in 0..plan.items.size {
        was_present(plan, meeting.items, meeting.roll_call, person, at)
      }
    }
}

spec fn Stint.is_true_of(self, meetings: Meetings) -> Bool {
  meetings.all.get(@meeting) is some(meeting)
    and @day == meeting.notice.day
    and sat_in(meeting, @person)
}

// Each substitute's stints, latest first. Those who sat most recently come first too.
pub fn stints_by_person(meetings: Meetings) -> Map<PersonId, List<Stint>> {
  // Nobody is listed for a meeting unless they were present at it as a substitute.
  claim every person, stints in result {
    not stints.is_empty()
      and every stint in stints { stint.person == person and stint.is_true_of(meetings) }
  }

  // And nobody who was is left out.
  claim every id, meeting in meetings.all {
    every person: PersonId {
      if sat_in(meeting, person) {
        result.get(person) is some(stints) and any stint in stints { stint.meeting == id }
      }
    }
  }

  var found = Map<PersonId, List<Stint>>()
  all = all_stints(meetings)
  for at, stint in all {
    invariant every done in all[..at] { found.get(done.person) is some(own) and own.has(done) }

    found.get_or_insert(stint.person, []).push(stint)
  }

  found
}

fn all_stints(meetings: Meetings) -> List<Stint> {
  claim every stint in result { stint.is_true_of(meetings) }
  claim every id, meeting in meetings.all { names_all(result, id, meeting) }

  dated = meetings.by_date()
  var stints = List<Stint>()
  for at, (id, meeting) in reverse dated {
    invariant every later in at + 1..dated.size {
      names_all(stints, dated[later].0, dated[later].1)
    }

    own = stints_at(id, meeting)
    prove names_all(own, id, meeting)
    prove every entry in dated {
      if names_all(stints, entry.0, entry.1) or names_all(own, entry.0, entry.1) {
        names_all(stints + own, entry.0, entry.1)
      }
    }

    stints.extend(own)
  }

  stints
}

// Whether these have a stint for each substitute who sat in this meeting.
spec fn names_all(stints: [Stint], id: MeetingId, meeting: Meeting) -> Bool {
  opaque

  every person: PersonId {
    if sat_in(meeting, person) {
      any stint in stints { stint.person == person and stint.meeting == id }
    }
  }
}

fn stints_at(id: MeetingId, meeting: Meeting) -> List<Stint> {
  proved require if meeting.record is some(plan) { meeting.roll_call.fits(plan, meeting.items) }
  claim every stint in result { stint.meeting == id and stint.day == meeting.notice.day }
  claim every person: PersonId {
    sat_in(meeting, person) == any stint in result { stint.person == person }
  }

  plan = meeting.record else return []
  turnout = Turnout { plan, agenda: meeting.items, roll_call: meeting.roll_call }
  prove every person in plan.roll.people {
    if plan.invites(person.id)
        and turnout.reply(person.id) == :present
        and not plan.items.is_empty() {
      any at in 0..plan.items.size {
        was_present(plan, meeting.items, meeting.roll_call, person.id, at)
      }
    }
  } by {
    roll_call.present_for_something(meeting.roll_call, plan, meeting.items, person.id)
  }

  prove every person: PersonId {
    sat_in(meeting, person) == any it in turnout.substitutes() { it.id == person }
  }

  turnout.substitutes().map(person => Stint {
    person: person.id,
    meeting: id,
    day: meeting.notice.day,
    agenda_size: plan.items.size,
    covers: covers_of(turnout, person.id),
  })
}

// A substitute for single items can have a different seat for each.
fn covers_of(turnout: Turnout, person: PersonId) -> List<Cover> {
  plan = turnout.plan
  if plan.items.is_empty() {
    return [Cover { replaced: plan.replaced_at(person, none), items: [] }]
  }

  var items = Map<PersonId?, List<Size>>()
  for at in turnout.items_for(person) {
    items.get_or_insert(plan.replaced_at(person, at), []).push(at)
  }

  items.map((replaced, positions) => Cover { replaced, items: positions })
}

// Everyone's latest name, including those who are now only in a record.
pub fn latest_names(council: Council) -> Map<PersonId, Text> {
  var names = Map<PersonId, Text>()
  for (_, meeting) in council.meetings.by_date() {
    record = meeting.record else continue
    for person in record.roll.people { names[person.id] = person.details.name }
  }

  for id, name in council.removed_names { names[id] = name }
  for person in council.roll.people { names[person.id] = person.details.name }
  names
}
