// The meetings that are planned, and the records of those that have been held.
import json { Json }
import time { Date }
import ./agenda { Item, Notice }
import ./invitation { Invitation, Mailing, invitations }
import ./plan { Plan }
import ./roll { PersonId }
import ./roll_call { Answers, RollCall }

pub type MeetingId = Int

// A term's worth of letters would fill the browser's storage. So once a meeting is held, those that
// its record can give again move from `sent` to `sent_as_recorded`, which only says who got them.
pub data Meeting {
  notice: Notice,
  items: List<Item> = [],
  sent: List<Invitation> = [],
  record: Plan? = none,
  sent_as_recorded: List<PersonId> = [],
  roll_call: RollCall = RollCall {},
}

pub fn Meeting.is_held(self) -> Bool { @record is not none }

pub fn Meeting.letters_sent(self) -> List<Invitation> {
  record = @record else return @sent
  @sent
    + invitations(record, @notice, @items).filter(letter => @sent_as_recorded.has(letter.person))
}

// Those who are due an invitation and got none, though others did. They may not have known of the
// meeting, so the roll call doesn't take them to have come.
pub fn Meeting.uninvited(self, plan: Plan) -> List<PersonId> {
  sent = @letters_sent()
  if sent.is_empty() { return [] }
  plan.attendees()
    .map(person => person.id)
    .filter(id => not sent.any(letter => letter.person == id))
}

pub fn Meeting.check_can_be_held(self, plan: Plan, today: Date) {
  if today < @notice.day { fail MeetingRefusal.still_to_come }
  if plan.attendees().is_empty() and plan.excused().is_empty() { fail MeetingRefusal.nobody_sits }
}

fn Meeting.hold(edit self, record: Plan, roll_call: RollCall) {
  proved require @record is none
  claim @notice == old @notice and @items == old @items
  claim @record == record and @roll_call == roll_call
  claim every letter: Invitation { @letters_sent().has(letter) == (old @sent).has(letter) }

  due = invitations(record, @notice, @items)
  @sent_as_recorded = due.filter(letter => @sent.has(letter)).map(letter => letter.person)
  prove every letter in due { @sent_as_recorded.has(letter.person) == @sent.has(letter) }
  @sent.retain(letter => not due.has(letter))
  @record = record
  @roll_call = roll_call
}

fn Meeting.reopen(edit self) {
  @sent = @letters_sent()
  @sent_as_recorded.clear()
  @record = none
  @roll_call = RollCall {}
}

pub table MeetingRefusal | message: Str {
  no_such_meeting        | "This meeting is no longer on the roll."
  already_held           | "This meeting has been held, so it can't be changed."
  not_held               | "This meeting has no record to correct."
  still_to_come          | "A meeting can't be recorded before its day."
  nobody_sits            | "Nobody sits at this meeting, so there's nothing to record."
  unanswered             | "Choose an answer for everyone."
  not_seated             | "An answer doesn't go with this meeting's seats. Cancel, and open it again."
  seat_shared            | "A member and their substitute can't both have the seat. Change an answer, or what they missed."
  nobody_present         | "At least one person has to be present."
}

pub type Meetings { pub readonly all: Map<MeetingId, Meeting> = Map(), next_id: Int = 1 }
  claim every id, _ in @all { id < @next_id }
  // A record goes with its meeting's agenda, item by item.
  claim every _, meeting in @all {
    if meeting.record is some(record) { record.fits(meeting.items) }
  }
  // Nobody has an answer, or has missed an item, unless a record seats them for it.
  claim every _, meeting in @all {
    if meeting.record is some(record) {
      meeting.roll_call.fits(record, meeting.items)
    } else {
      meeting.roll_call == RollCall {}
    }
  }
  // No seat has two people in it, so attendance can't exceed the council's size.
  claim every _, meeting in @all {
    if meeting.record is some(record) { not meeting.roll_call.shares_a_seat(record, meeting.items) }
  }
  // Once a meeting has been held, nothing changes it but a correction, or withdrawing its record.
  claim every method except [correct, reopen] { keeps_records(old self, self) }
  // No letter that has gone out is forgotten, and none counts as sent that wasn't marked so.
  claim every method except [mark_sent, remove] {
    every id, meeting in old @all {
      @all.get(id) is some(now) and every letter: Invitation {
        now.letters_sent().has(letter) == meeting.letters_sent().has(letter)
      }
    }
  }

pub Meetings is Json

pub spec fn keeps_records(before: Meetings, after: Meetings) -> Bool {
  every id, meeting in before.all {
    if meeting.record is not none { after.all.get(id) == meeting }
  }
}

pub fn Meetings.new() -> Meetings { Meetings {} }

pub fn Meetings.by_date(self) -> List<(MeetingId, Meeting)> {
  claim every entry in result {
    @all.get(entry.0) is some(meeting) and identical(meeting, entry.1)
  }

  claim every id, _ in @all {
    any entry in result { entry.0 == id }
  }

  @all
    .map((id, meeting) => (id, meeting))
    .sorted_by(((id, it)) => (it.notice.day, it.notice.start, id))
}

// Whether the record of any held meeting has this person in a seat, in any of its rounds.
pub fn Meetings.has_seated(self, person: PersonId) -> Bool {
  @all.any(
    (_, meeting) => meeting.record is some(plan)
      and (plan.in_office.bench.has(person)
        or plan.meeting.bench.has(person)
        or plan.invites(person))
  )
}

pub fn Meetings.add(edit self, notice: Notice) -> MeetingId {
  id = @new_id()
  @all[id] = Meeting { notice }
  id
}

pub fn Meetings.set_notice(edit self, id: MeetingId, notice: Notice) {
  @check_is_open(id)
  @all[id].notice = notice
}

pub fn Meetings.remove(edit self, id: MeetingId) {
  @check_is_open(id)
  _ = @all.swap_remove(id)
}

// Replaces the item that has the same id, or else adds this one under a new id.
pub fn Meetings.save_item(edit self, id: MeetingId, item: Item) {
  @check_is_open(id)
  if @all[id].items.find_where(other => other.id == item.id) is some(at) {
    @all[id].items[at] = item
  } else {
    item_id = @new_id()
    @all[id].items.push(Item { ..item, id: item_id })
  }
}

pub fn Meetings.remove_item(edit self, id: MeetingId, item_id: Int) {
  @check_is_open(id)
  @all[id].items.retain(item => item.id != item_id)
}

// Puts an item just before another, or last.
pub fn Meetings.move_item(edit self, id: MeetingId, item_id: Int, before: Int?) {
  @check_is_open(id)
  edit items = @all[id].items
  from = items.find_where(item => item.id == item_id) else return
  moved = items.remove(from)
  to = items.find_where(item => item.id == before) else items.size
  items.insert(to, moved)
}

pub fn Meetings.mark_sent(edit self, id: MeetingId, mailing: Mailing) {
  @check_is_open(id)
  edit sent = @all[id].sent
  sent.retain(earlier => earlier.person != mailing.invitation.person)
  if mailing.status != :withdrawn { sent.push(mailing.invitation) }
}

// Takes someone out of the agendas of the meetings that are still planned.
pub fn Meetings.forget(edit self, person: PersonId) {
  for _, edit meeting in @all {
    if meeting.is_held() { continue }
    for edit item in meeting.items {
      item.involved.retain(other => other != person)
      item.away.retain(other => other != person)
    }
  }
}

// Anyone who isn't in `answers` has the preselected answer, unless they got no invitation.
pub fn Meetings.hold(edit self, id: MeetingId, record: Plan, answers: Answers, today: Date) {
  proved require if @all.get(id) is some(meeting) { record.fits(meeting.items) }
  spec agenda = old @all.get(id)?.items else []
  spec taken = RollCall.of(record, agenda, answers)
  claim if succeeds { @all[id].record == record and @all[id].roll_call == taken }
  claim every other, meeting in old @all { other == id or @all.get(other) == meeting }
  claim succeeds
    == (old @all.get(id) is some(meeting)
      and meeting.record is none
      and meeting.notice.day <= today
      and meeting.uninvited(record).all(person => answers.has(person))
      and taken.fits(record, agenda)
      and not taken.shares_a_seat(record, agenda)
      and taken.has_anyone(record))

  @check_is_open(id)
  @all[id].check_can_be_held(record, today)
  if not @all[id].uninvited(record).all(person => answers.has(person)) {
    fail MeetingRefusal.unanswered
  }

  roll_call = RollCall.of(record, @all[id].items, answers)
  check_answers(roll_call, record, @all[id].items)
  @all[id].hold(record, roll_call)
}

pub fn Meetings.correct(edit self, id: MeetingId, answers: Answers, today: Date) {
  // A correction never changes who was called or why, and never loses an earlier answer.
  claim every other, meeting in old @all {
    @all.get(other) is some(now)
      and now == Meeting { ..meeting, roll_call: now.roll_call }
      and now.roll_call.continues(meeting.roll_call)
      and (other == id or now == meeting)
  }

  claim if fails { identical(self, old self) }
  claim if old @all.get(id) is some(meeting) and meeting.record is some(record) {
    spec wanted = meeting.roll_call.corrected(record, meeting.items, answers, today)
    succeeds
        == (wanted.fits(record, meeting.items)
          and not wanted.shares_a_seat(record, meeting.items)
          and wanted.has_anyone(record))
      and if succeeds { @all[id].roll_call == wanted }
  } else {
    fails
  }

  claim if succeeds {
    @all[id].record is some(record) and @all[id].roll_call.has_anyone(record)
  }

  meeting = @all.get(id) else fail MeetingRefusal.no_such_meeting
  record = meeting.record else fail MeetingRefusal.not_held
  roll_call = meeting.roll_call.corrected(record, meeting.items, answers, today)
  check_answers(roll_call, record, meeting.items)
  @all[id].roll_call = roll_call
}

// Withdraws a record that was made by mistake, along with its roll call.
pub fn Meetings.reopen(edit self, id: MeetingId) {
  claim every other, meeting in old @all {
    @all.get(other)
      == if other == id {
        Meeting { notice: meeting.notice, items: meeting.items, sent: meeting.letters_sent() }
      } else {
        meeting
      }
  }

  if edit @all.get(id) is some(meeting) { meeting.reopen() }
}

fn Meetings.check_is_open(self, id: MeetingId) {
  meeting = @all.get(id) else fail MeetingRefusal.no_such_meeting
  if meeting.is_held() { fail MeetingRefusal.already_held }
}

fn check_answers(roll_call: RollCall, record: Plan, agenda: [Item]) {
  if not roll_call.fits(record, agenda) { fail MeetingRefusal.not_seated }
  if roll_call.shares_a_seat(record, agenda) { fail MeetingRefusal.seat_shared }
  if not roll_call.has_anyone(record) { fail MeetingRefusal.nobody_present }
}

fn Meetings.new_id(edit self) -> Int {
  @next_id += 1
  @next_id - 1
}
