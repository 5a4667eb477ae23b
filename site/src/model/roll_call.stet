// Who really came to a held meeting. The answers lie beside its plan, and never change that.
import time { Date }
import ./agenda { Item }
import ./plan { Plan }
import ./roll { PersonId }

// The last two are for a member whom an absence excused, and the others for those who were invited.
pub table Reply  | label: Str                | is_present: Bool {
  present        | "Present"                 | true
  did_not_come   | "Didn't come"             | false
  excused_late   | "Excused too late"        | false
  not_reached    | "Not reached in time"     | false
  not_needed     | "Came, but wasn't needed" | false
  excused        | "Excused"                 | false
  came_after_all | "Came after all"          | true
}

// `missed` has positions in the agenda, for someone who was present at their other items.
pub data Answer { reply: Reply = :present, missed: List<Size> = [] }

// Throughout, `item` is a position in the agenda, or none for the meeting as a whole.
pub fn Answer.covers(self, item: Size?) -> Bool {
  @reply.is_present and not (item is some(at) and @missed.has(at))
}

fn Answer.preselected(plan: Plan, person: PersonId) -> Answer {
  Answer { reply: if plan.excuses(person) { :excused } else { :present } }
}

pub type Answers = Map<PersonId, Answer>

// `answers` has just those that were changed.
pub data Correction { day: Date, answers: Answers }

// `first` has the answers other than the preselected ones, so a record from before there were roll
// calls went as planned. A correction overwrites nothing, and is added after the others.
pub data RollCall { first: Answers = Map(), corrections: List<Correction> = [] }

pub fn RollCall.of(plan: Plan, agenda: [Item], entered: Answers) -> RollCall {
  claim result.corrections.is_empty()
  claim every person: PersonId {
    result.answer(plan, person)
      == (entered.get(person)?.as_recorded(plan, agenda, person)
        else Answer.preselected(plan, person))
  }

  RollCall { first: RollCall {}.news(plan, agenda, entered) }
}

// Someone's latest answer.
pub fn RollCall.answer(self, plan: Plan, person: PersonId) -> Answer {
  @answer_before(@corrections.size, plan, person)
}

// Someone's answer as it stood before the correction at this position.
pub fn RollCall.answer_before(self, at: Size, plan: Plan, person: PersonId) -> Answer {
  @given_before(at, person) else Answer.preselected(plan, person)
}

// Someone's latest answer, or none if they've only ever had the preselected one. Unlike `answer` it
// doesn't search the seats, so a count can ask it for each of them.
pub fn RollCall.given(self, person: PersonId) -> Answer? {
  @given_before(@corrections.size, person)
}

fn RollCall.given_before(self, at: Size, person: PersonId) -> Answer? {
  latest = @corrections[..at].find_last_where(correction => correction.answers.has(person))
    else return @first.get(person)
  @corrections[latest].answers[person]
}

// Whether this has all the answers and corrections that `earlier` had, in their places.
pub spec fn RollCall.continues(self, earlier: RollCall) -> Bool {
  @first == earlier.first
    and earlier.corrections.size <= @corrections.size
    and @corrections[..earlier.corrections.size] == earlier.corrections
}

// Anyone who isn't in `entered` keeps their answer.
pub fn RollCall.corrected(
  take self,
  plan: Plan,
  agenda: [Item],
  entered: Answers,
  day: Date,
) -> RollCall {
  claim result.continues(old self)
  claim every person: PersonId {
    result.answer(plan, person)
      == (entered.get(person)?.as_recorded(plan, agenda, person) else old @answer(plan, person))
  }

  // Every earlier answer can still be read back.
  claim every at in 0..=old @corrections.size {
    every person: PersonId {
      result.answer_before(at, plan, person) == old @answer_before(at, plan, person)
    }
  }

  // One correction is added, which has the day and just the changed answers, or else none is.
  claim result == old self
    or result.corrections.size == old @corrections.size + 1
      and result.corrections.last() is some(added)
      and added.day == day
      and not added.answers.is_empty()
      and every person: PersonId {
        added.answers.has(person) == (result.answer(plan, person) != old @answer(plan, person))
      }

  answers = @news(plan, agenda, entered)
  if not answers.is_empty() { @corrections.push(Correction { day, answers }) }
  self
}

// Those of the entered answers that say something new, in the form in which they're recorded.
fn RollCall.news(self, plan: Plan, agenda: [Item], entered: Answers) -> Answers {
  claim every person: PersonId {
    spec recorded = entered.get(person)?.as_recorded(plan, agenda, person)
    result.get(person) == if recorded == @answer(plan, person) { none } else { recorded }
  }

  var changed = Answers()
  for person, answer in entered {
    recorded = answer.as_recorded(plan, agenda, person)
    if recorded != @answer(plan, person) { changed[person] = recorded }
  }

  changed
}

pub fn RollCall.has_anyone(self, plan: Plan) -> Bool {
  (plan.attendees() + plan.excused()).any(person => @answer(plan, person.id).reply.is_present)
}

// The substitute who is present in an excused member's seat, if that member is present too.
pub fn RollCall.rival(
  self,
  plan: Plan,
  agenda: [Item],
  member: PersonId,
  item: Size?,
) -> PersonId? {
  answer = try @given(member)
  if not (answer.covers(item) and may_sit_for(plan, agenda, member, item)) { return none }

  substitute = try plan.holder_for(member, item)
  if @answer(plan, substitute).covers(item) { substitute } else { none }
}

// Whether two people are present in one seat for some item, or for a meeting that has no agenda.
pub fn RollCall.shares_a_seat(self, plan: Plan, agenda: [Item]) -> Bool {
  plan.excused().any(member => @has_rival(plan, agenda, member.id))
}

pub fn RollCall.has_rival(self, plan: Plan, agenda: [Item], member: PersonId) -> Bool {
  if plan.items.is_empty() { return @rival(plan, agenda, member, none) is not none }
  any at in 0..plan.items.size { @rival(plan, agenda, member, at) is not none }
}

// Whether every answer is one that could have been recorded for this plan.
pub fn RollCall.fits(self, plan: Plan, agenda: [Item]) -> Bool {
  claim if result {
    are_seated(@first, plan, agenda)
      and every correction in @corrections { are_seated(correction.answers, plan, agenda) }
  }

  @first.all((person, answer) => answer.fits(plan, agenda, person))
    and @corrections.all(
      it => it.answers.all((person, answer) => answer.fits(plan, agenda, person))
    )
}

// Each answer is for someone who is due an invitation or was excused, and about items that they
// have a seat for.
spec fn are_seated(answers: Answers, plan: Plan, agenda: [Item]) -> Bool {
  every person, answer in answers {
    (if answer.reply is :excused | :came_after_all {
      plan.excuses(person)
    } else {
      plan.invites(person)
    })
      and not (answer.reply is :not_reached | :not_needed and plan.in_office.bench.has(person))
      and every at in answer.missed {
        at < plan.items.size and may_sit_for(plan, agenda, person, at)
      }
  }
}

// Whoever is recorded as present was there for at least one item, if there are any.
pub proof fn present_for_something(
  roll_call: RollCall,
  plan: Plan,
  agenda: [Item],
  person: PersonId,
) {
  require roll_call.fits(plan, agenda)

  spec answer = roll_call.answer(plan, person)
  claim if answer.reply == :present and plan.invites(person) and not plan.items.is_empty() {
    any at in 0..plan.items.size { plan.bench_for(at).has(person) and not answer.missed.has(at) }
  }

  prove answer == Answer.preselected(plan, person) or answer.fits(plan, agenda, person)
}

// Whether there's a seat for someone, whether or not they came. An excused member has their own to
// come to, unless the item is one that they'd have to leave. The plan doesn't know of that, since
// they were never at the table.
pub fn may_sit_for(plan: Plan, agenda: [Item], person: PersonId, item: Size?) -> Bool {
  if not plan.excuses(person) { return plan.bench_for(item).has(person) }
  not (item is some(at) and agenda.get(at) is some(it) and it.leaves_out(person))
}

// The positions of the items that someone has a seat for.
pub fn items_open_to(plan: Plan, agenda: [Item], person: PersonId) -> List<Size> {
  claim every at: Size {
    result.has(at) == (at < plan.items.size and may_sit_for(plan, agenda, person, at))
  }

  List
    .filled_by(plan.items.size, at => Size(at))
    .filter(at => may_sit_for(plan, agenda, person, at))
}

pub fn replies_for(plan: Plan, person: PersonId) -> List<Reply> {
  if plan.excuses(person) { return [:excused, :came_after_all] }
  if not plan.invites(person) { return [] }
  if plan.in_office.bench.has(person) { return [:present, :did_not_come, :excused_late] }
  [:present, :did_not_come, :excused_late, :not_reached, :not_needed]
}

fn Answer.as_recorded(self, plan: Plan, agenda: [Item], person: PersonId) -> Answer {
  // Nobody is recorded as being there for more than was entered.
  claim if result.reply.is_present {
    @reply == result.reply and every at: Size { result.missed.has(at) == @missed.has(at) }
  }

  claim if not @reply.is_present { result.reply == @reply }

  // Missing all of one's items counts as not having come, and missing fewer doesn't.
  spec has_come = plan.items.is_empty() or any at in 0..plan.items.size {
    may_sit_for(plan, agenda, person, at) and not @missed.has(at)
  }

  claim if @reply == :present {
    result.reply == if has_come { :present } else { :did_not_come }
  }

  claim if @reply == :came_after_all {
    result.reply == if has_come { :came_after_all } else { :excused }
  }

  if not @reply.is_present { return Answer { reply: @reply } }
  if not plan.items.is_empty() and items_open_to(plan, agenda, person).all(at => @missed.has(at)) {
    return Answer { reply: if @reply == :present { :did_not_come } else { :excused } }
  }

  Answer { reply: @reply, missed: @missed.sorted() }
}

fn Answer.fits(self, plan: Plan, agenda: [Item], person: PersonId) -> Bool {
  replies_for(plan, person).has(@reply)
    and @missed == items_open_to(plan, agenda, person).filter(at => @missed.has(at))
    and self == @as_recorded(plan, agenda, person)
}
