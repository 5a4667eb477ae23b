// Who really came to a held meeting. The answers lie beside its plan, and never change that.
import time { Date }
import ./plan { Plan }
import ./roll { PersonId }

pub table Reply | label: Str {
  present       | "Present"
  did_not_come  | "Didn't come"
  excused_late  | "Excused too late"
  not_reached   | "Not reached in time"
}

// `missed` has positions in the agenda, for someone who was present at their other items.
pub data Answer { reply: Reply = :present, missed: List<Size> = [] }

pub type Answers = Map<PersonId, Answer>

// `answers` has just those that were changed.
pub data Correction { day: Date, answers: Answers }

// `first` has the answers other than a plain "Present", so a record from before there were roll
// calls has everyone present. A correction overwrites nothing, and is added after the others.
pub data RollCall { first: Answers = Map(), corrections: List<Correction> = [] }

pub fn RollCall.of(plan: Plan, entered: Answers) -> RollCall {
  claim result.corrections.is_empty()
  claim every person: PersonId {
    result.answer(person) == (entered.get(person)?.as_recorded(plan, person) else Answer {})
  }

  RollCall { first: RollCall {}.news(plan, entered) }
}

// Someone's latest answer.
pub fn RollCall.answer(self, person: PersonId) -> Answer {
  @answer_before(@corrections.size, person)
}

// Someone's answer as it stood before the correction at this position.
pub fn RollCall.answer_before(self, at: Size, person: PersonId) -> Answer {
  latest = @corrections[..at].find_last_where(correction => correction.answers.has(person))
    else return @first.get(person) else Answer {}
  @corrections[latest].answers[person]
}

// Whether this has all the answers and corrections that `earlier` had, in their places.
pub spec fn RollCall.continues(self, earlier: RollCall) -> Bool {
  @first == earlier.first
    and earlier.corrections.size <= @corrections.size
    and @corrections[..earlier.corrections.size] == earlier.corrections
}

// Anyone who isn't in `entered` keeps their answer.
pub fn RollCall.corrected(take self, plan: Plan, entered: Answers, day: Date) -> RollCall {
  claim result.continues(old self)
  claim every person: PersonId {
    result.answer(person)
      == (entered.get(person)?.as_recorded(plan, person) else old @answer(person))
  }

  // Every earlier answer can still be read back.
  claim every at in 0..=old @corrections.size {
    every person: PersonId {
      result.answer_before(at, person) == old @answer_before(at, person)
    }
  }

  // One correction is added, which has the day and just the changed answers, or else none is.
  claim result == old self
    or result.corrections.size == old @corrections.size + 1
      and result.corrections.last() is some(added)
      and added.day == day
      and not added.answers.is_empty()
      and every person: PersonId {
        added.answers.has(person) == (result.answer(person) != old @answer(person))
      }

  answers = @news(plan, entered)
  if not answers.is_empty() { @corrections.push(Correction { day, answers }) }
  self
}

// Those of the entered answers that say something new, in the form in which they're recorded.
fn RollCall.news(self, plan: Plan, entered: Answers) -> Answers {
  claim every person: PersonId {
    spec recorded = entered.get(person)?.as_recorded(plan, person)
    result.get(person) == if recorded == @answer(person) { none } else { recorded }
  }

  var changed = Answers()
  for person, answer in entered {
    recorded = answer.as_recorded(plan, person)
    if recorded != @answer(person) { changed[person] = recorded }
  }

  changed
}

pub fn RollCall.has_anyone(self, plan: Plan) -> Bool {
  plan.attendees().any(person => @answer(person.id).reply == :present)
}

// Whether every answer is one that could have been recorded for this plan.
pub fn RollCall.fits(self, plan: Plan) -> Bool {
  claim if result {
    are_seated(@first, plan)
      and every correction in @corrections { are_seated(correction.answers, plan) }
  }

  @first.all((person, answer) => answer.fits(plan, person))
    and @corrections.all(it => it.answers.all((person, answer) => answer.fits(plan, person)))
}

// Each answer is for someone who is due an invitation, and about items that they sit for.
spec fn are_seated(answers: Answers, plan: Plan) -> Bool {
  every person, answer in answers {
    plan.invites(person)
      and not (answer.reply == :not_reached and plan.in_office.bench.has(person))
      and every at in answer.missed { at < plan.items.size and plan.bench_for(at).has(person) }
  }
}

// Whoever is recorded as present was there for at least one item, if there are any.
pub proof fn present_for_something(roll_call: RollCall, plan: Plan, person: PersonId) {
  require roll_call.fits(plan)

  spec answer = roll_call.answer(person)
  claim if answer.reply == :present and plan.invites(person) and not plan.items.is_empty() {
    any at in 0..plan.items.size { plan.bench_for(at).has(person) and not answer.missed.has(at) }
  }

  prove answer == Answer {} or answer.fits(plan, person)
}

pub fn replies_for(plan: Plan, person: PersonId) -> List<Reply> {
  Reply.all.filter(reply => reply != :not_reached or not plan.in_office.bench.has(person))
}

fn Answer.as_recorded(self, plan: Plan, person: PersonId) -> Answer {
  // Nobody is recorded as being there for more than was entered.
  claim if result.reply == :present {
    @reply == :present and every at: Size { result.missed.has(at) == @missed.has(at) }
  }

  claim if @reply != :present { result.reply == @reply }

  // Missing all of one's items counts as not having come, and missing fewer doesn't.
  claim if @reply == :present and plan.invites(person) {
    spec has_come = plan.items.is_empty()
      or any at in 0..plan.items.size { plan.bench_for(at).has(person) and not @missed.has(at) }
    result.reply == if has_come { :present } else { :did_not_come }
  }

  if @reply != :present { return Answer { reply: @reply } }
  items = plan.items_for(person)
  if not items.is_empty() and items.all(at => @missed.has(at)) {
    return Answer { reply: :did_not_come }
  }

  Answer { missed: @missed.sorted() }
}

fn Answer.fits(self, plan: Plan, person: PersonId) -> Bool {
  plan.invites(person)
    and replies_for(plan, person).has(@reply)
    and @missed == plan.items_for(person).filter(at => @missed.has(at))
    and self == @as_recorded(plan, person)
}
