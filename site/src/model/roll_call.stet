// Who really came to a held meeting. The answers lie beside its plan, and never change that.
import time { Date }
import ./plan { Plan }
import ./roll { PersonId }

pub table Reply | label: Str {
  present       | "Present"
  did_not_come  | "Didn't come"
  excused_late  | "Excused too late"
  not_reached   | "Not reached in time"
}

// `missed` has positions in the agenda, for someone who was present at their other items.
pub data Answer { reply: Reply = :present, missed: List<Size> = [] }

pub type Answers = Map<PersonId, Answer>

// `answers` has just those that were changed.
pub data Correction { day: Date, answers: Answers }

// `first` has the answers other than a plain "Present", so a record from before there were roll
// calls has everyone present. A correction overwrites nothing, and is added after the others.
pub data RollCall { first: Answers = Map(), corrections: List<Correction> = [] }

pub fn RollCall.of(plan: Plan, entered: Answers) -> RollCall {
  RollCall { first: RollCall {}.news(plan, entered) }
}

// Someone's latest answer.
pub fn RollCall.answer(self, person: PersonId) -> Answer {
  @answer_before(@corrections.size, person)
}

// Someone's answer as it stood before the correction at this position.
pub fn RollCall.answer_before(self, at: Size, person: PersonId) -> Answer {
  latest = @corrections[..at].find_last_where(correction => correction.answers.has(person))
    else return @first.get(person) else Answer {}
  @corrections[latest].answers[person]
}

// Whether this has all the answers and corrections that `earlier` had, in their places.
pub spec fn RollCall.continues(self, earlier: RollCall) -> Bool {
  @first == earlier.first
    and earlier.corrections.size <= @corrections.size
    and @corrections[..earlier.corrections.size] == earlier.corrections
}

// Anyone who isn't in `entered` keeps their answer.
pub fn RollCall.corrected(take self, plan: Plan, entered: Answers, day: Date) -> RollCall {
  claim result.continues(old self)

  answers = @news(plan, entered)
  if not answers.is_empty() { @corrections.push(Correction { day, answers }) }
  self
}

// Those of the entered answers that say something new, in the form in which they're recorded.
fn RollCall.news(self, plan: Plan, entered: Answers) -> Answers {
  var changed = Answers()
  for person, answer in entered {
    recorded = answer.as_recorded(plan, person)
    if recorded != @answer(person) { changed[person] = recorded }
  }

  changed
}

pub fn RollCall.has_anyone(self, plan: Plan) -> Bool {
  plan.attendees().any(person => @answer(person.id).reply == :present)
}

// Whether every answer is one that could have been recorded for this plan.
pub fn RollCall.fits(self, plan: Plan) -> Bool {
  @first.all((person, answer) => answer.fits(plan, person))
    and @corrections.all(it => it.answers.all((person, answer) => answer.fits(plan, person)))
}

pub fn replies_for(plan: Plan, person: PersonId) -> List<Reply> {
  Reply.all.filter(reply => reply != :not_reached or not plan.in_office.bench.has(person))
}

fn Answer.as_recorded(self, plan: Plan, person: PersonId) -> Answer {
  if @reply != :present { return Answer { reply: @reply } }
  missed = @missed.sorted()
  if not missed.is_empty() and missed == plan.items_for(person) {
    Answer { reply: :did_not_come }
  } else {
    Answer { missed }
  }
}

fn Answer.fits(self, plan: Plan, person: PersonId) -> Bool {
  plan.invites(person)
    and replies_for(plan, person).has(@reply)
    and @missed == plan.items_for(person).filter(at => @missed.has(at))
    and self == @as_recorded(plan, person)
}
