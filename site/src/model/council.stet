// Everything that the secretary has entered.
import json { Json }
import time { Date }
import ./invitation { Mailing }
import ./meetings { Meeting, MeetingId, MeetingRefusal, Meetings, keeps_records }
import ./occasion { Absence }
import ./plan { Plan }
import ./roll { PersonId, Refusal, Roll }
import ./roll_call { Answers }
import ./turnout { Turnout }

// The id of an absence or an agenda item that hasn't been saved yet.
pub const unsaved = 0

pub type Council {
  pub name: Text,
  pub roll: Roll,
  pub meetings: Meetings,
  pub readonly absences: List<Absence> = [],
  next_absence_id: Int = 1,
  // What those who have been removed from the roll were last called, if a record seats them.
  pub readonly removed_names: Map<PersonId, Text> = Map(),
}

pub Council is Json

pub fn Council.new(name: Str, take roll: Roll) -> Council {
  Council { name, roll, meetings: Meetings() }
}

// The store makes each change through here, so this claim is proved for every closure that a screen
// passes it. One that replaced the meetings, or the whole council, would be refused.
pub fn Council.apply<R: Owned, E>(edit self, change: pure fn(edit Council) -> R fails E) -> R
    fails E {
  claim keeps_records(old @meetings, @meetings)

  change(edit self)
}

pub fn Council.plan(self, meeting: Meeting) -> Plan {
  // The roll and the absences have no say in a meeting that has been held.
  claim if meeting.record is some(record) { result == record }
  claim if meeting.record is none {
    result == Plan(@roll, @absences, meeting.notice.day, meeting.items)
  }

  meeting.record else Plan(@roll, @absences, meeting.notice.day, meeting.items)
}

pub fn Council.turnout(self, meeting: Meeting) -> Turnout {
  // A held meeting's figures come from its record and its answers alone.
  claim if meeting.record is some(record) {
    result == Turnout { plan: record, agenda: meeting.items, roll_call: meeting.roll_call }
  }

  Turnout {
    plan: @plan(meeting),
    agenda: meeting.items,
    roll_call: if meeting.is_held() { meeting.roll_call } else { none },
  }
}

pub fn Council.mailings(self, meeting: Meeting) -> List<Mailing> {
  due = invitation.invitations(@plan(meeting), meeting.notice, meeting.items)
  invitation.mailings(due, meeting.letters_sent())
}

pub fn Council.letters_to_send(self, meeting: Meeting) -> Size {
  if meeting.is_held() { 0 } else { @mailings(meeting).count(mailing => mailing.status != :sent) }
}

// Records a meeting as held, with the seats that its plan has now, whatever the answers are.
pub fn Council.hold(edit self, id: MeetingId, today: Date, answers: Answers = Map()) {
  claim if succeeds { @meetings.all[id].record == old @plan(@meetings.all[id]) }
  claim @roll == old @roll and @absences == old @absences

  meeting = @meetings.all.get(id) else fail MeetingRefusal.no_such_meeting
  record = @plan(meeting)
  @meetings.hold(id, record, answers, today)
}

pub fn Council.save_absence(edit self, absence: Absence) {
  if @roll.person(absence.person) is none { fail Refusal.not_found }
  if @absences.find_where(other => other.id == absence.id) is some(at) {
    @absences[at] = absence
  } else {
    @absences.push(Absence { ..absence, id: @next_absence_id })
    @next_absence_id += 1
  }
}

pub fn Council.remove_absence(edit self, id: Int) { @absences.retain(absence => absence.id != id) }

// Removes someone who was entered by mistake, along with all that's planned about them.
pub fn Council.remove_person(edit self, id: PersonId) {
  if @roll.person(id) is some(person) and @meetings.has_seated(id) {
    @removed_names[id] = person.details.name
  }

  @roll.remove_person(id)
  @absences.retain(absence => absence.person != id)
  @meetings.forget(id)
}
