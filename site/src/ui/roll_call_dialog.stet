// The form that asks who really came. For a held meeting, it corrects the answers.
import ../calendar
import ../model/agenda { Item }
import ../model/languages { items_text }
import ../model/meetings { Meeting, MeetingId }
import ../model/plan { Plan }
import ../model/roll { PersonId }
import ../model/roll_call { Answer, Answers, Reply, RollCall, items_open_to, replies_for }
import ../model/turnout { Turnout }
import ../store
import ./figure_words { attendance_text }
import ./form_dialog { FormDialog }
import ./people { name_of }

// `reply` is none until it has been chosen.
data Draft { key id: PersonId, name: Text, is_uninvited: Bool, reply: Reply?, missed: List<Size> }

pub view RollCallDialog(id: MeetingId, meeting: Meeting, on.close) {
  // The form keeps the plan and the agenda that it opened with, since its answers are about those.
  var plan = store.council.plan(meeting)
  var items = meeting.items
  var drafts = drafts_for(meeting, store.council.plan(meeting))
  var problem = ""
  live turnout = turnout_so_far(@plan, @items, @drafts)

  fn save() {
    answers = answers_in(@drafts)
    if meeting.is_held() { store.correct_attendance(id, answers) } else { hold(id, answers) }
    on.close()
  }

  <FormDialog
    title={if meeting.is_held() { "Corrected roll call" } else { "Roll call" }}
    saved={(copy meeting, store.council.plan(meeting))}
    problem={@problem}
    on.save={save() catch refusal { @problem = refusal.message }}
    on.close={on.close()}
  >
    <div class="roll-call">
      <ul aria-label="Everyone who is due an invitation, and the members who were excused">
        for at, draft in @drafts {
          <Row turnout={@turnout} draft={edit @drafts[at]} on.change={@problem = ""}/>
        }
      </ul>
      <ul class="tally" aria-label="Present so far">
        if @items.is_empty() {
          <li><Count turnout={@turnout} item={none} label="The meeting"/></li>
        }
        for at, item in @items {
          <li>
            <Count turnout={@turnout} item={at} label="Item {at + 1}"/>
            <small class="muted wide-only">{item.title}</small>
          </li>
        }
      </ul>
    </div>
  </FormDialog>
}

fn hold(id: MeetingId, answers: Answers) {
  today = calendar.device_date()
  store.change(council => council.hold(id, today, answers: answers))
}

view Row(turnout: Turnout, edit draft: Draft, ...li) {
  live id = @draft.id
  live name = @draft.name

  fn tick(at: Size, is_missed: Bool) {
    @draft.missed.retain(other => other != at)
    if is_missed { @draft.missed.push(at) }
  }

  <li class="attendee" ...>
    <span class="who">
      <strong>{@name}</strong>
      if not turnout.plan.in_office.bench.has(@id) { <small class="muted">" Substitute"</small> }
      if @draft.is_uninvited { <span class="badge warning">" No invitation was sent"</span> }
    </span>
    <select aria-label="Answer for {@name}" value={edit @draft.reply}>
      if @draft.reply is none { <option value="">"Choose"</option> }
      for reply in replies_for(turnout.plan, @id) {
        <option value={reply.name}>{reply.label}</option>
      }
    </select>
    if @draft.reply is some(reply) and reply.is_present and not turnout.plan.items.is_empty() {
      <div class="missed">
        <span class="muted">"Missed"</span>
        for at in items_open_to(turnout.plan, turnout.agenda, @id) {
          <label>
            <input
              type="checkbox"
              aria-label="{@name} missed item {at + 1}"
              checked={@draft.missed.has(at)}
              on.change={tick(at, checked)}
            />
            "item {at + 1}"
          </label>
        }
        if turnout.reply(@id) != reply {
          <span class="warning">"That counts as “{turnout.reply(@id).label}”."</span>
        }
      </div>
    }
    if turnout.came_after_all(@id) {
      for warning in rival_warnings(turnout, @id) {
        <span class="rival warning">{warning}</span>
      }
    }
  </li>
}

// Names each substitute who is down as present in this member's seat while they are.
fn rival_warnings(turnout: Turnout, member: PersonId) -> List<Text> {
  (plan, roll_call) = (turnout.plan, turnout.roll_call else return [])
  if plan.items.is_empty() {
    rival = roll_call.rival(plan, turnout.agenda, member, none) else return []
    return ["{name_of(plan.roll, rival)} is present in the same seat."]
  }

  var items = Map<PersonId, List<Size>>()
  for at in 0..plan.items.size {
    rival = roll_call.rival(plan, turnout.agenda, member, at) else continue
    items.get_or_insert(rival, []).push(at)
  }

  items.map(
    (rival, own) => "{name_of(plan.roll, rival)} is present in the same seat for {items_text(own)}."
  )
}

view Count(turnout: Turnout, item: Size?, label: Str) {
  live attendance = turnout.attendance(item)

  <div class="count">
    <span>"{label}: {attendance_text(turnout, @attendance)}"</span>
    if @attendance.is_met {
      <span class="success">" Quorum"</span>
    } else {
      <strong class="danger">" No quorum"</strong>
    }
  </div>
}

fn drafts_for(meeting: Meeting, plan: Plan) -> List<Draft> {
  uninvited = meeting.uninvited(plan)
  (plan.attendees() + plan.excused()).map(person => {
    is_uninvited = uninvited.has(person.id)
    answer = meeting.roll_call.answer(plan, person.id)
    Draft {
      id: person.id,
      name: person.details.name,
      is_uninvited,
      reply: if is_uninvited and not meeting.is_held() { none } else { answer.reply },
      missed: answer.missed,
    }
  })
}

fn answers_in(drafts: [Draft]) -> Answers {
  var answers = Answers()
  for draft in drafts {
    if draft.reply is some(reply) { answers[draft.id] = Answer { reply, missed: draft.missed } }
  }

  answers
}

// Someone who has no answer yet isn't counted.
fn turnout_so_far(plan: Plan, agenda: [Item], drafts: [Draft]) -> Turnout {
  answers =
    answers_in(drafts.map(draft => Draft { ..draft, reply: draft.reply else :did_not_come }))
  Turnout { plan, agenda, roll_call: RollCall.of(plan, agenda, answers) }
}
