// The attendance list that § 34 BetrVG asks to be signed and kept with the minutes. Everyone at the
// table sees it, so it doesn't say why anyone is absent.
import fields
import icons { Icon }
import locale
import extra/data_table
import ../model/agenda { Item }
import ../model/plan { Plan }
import ../model/roll { Person, PersonId }
import ../model/roll_call { Answer, RollCall }
import ../model/turnout { Turnout }
import ./people { name_of }
import ./wording { count_text, items_text }

pub data Attendee { id: PersonId, name: Text, role: Text, part: Text, signs: Bool }
pub Attendee is fields.Fields

pub view Attendance(turnout: Turnout, items: [Item]) {
  live rows = attendees(turnout)
  live columns = [
    data_table.column("name", "Name"),
    data_table.column("role", "Role"),
    data_table.column(
      "part",
      if turnout.is_held() { "Attended" } else { "Sits for" },
      cell_class: "wrap",
    ),
    data_table.column("signature", "Signature", has_data: false),
  ]
  live table = data_table.table(@rows, row => "{row.id}", @columns, is_paged: false)

  <div class="stack">
    <div class="row">
      <h2>"Attendance list"</h2>
      <button class="end screen-only" on.click={Window.print()}>
        <Icon name={icons.printer}/>"Print"
      </button>
    </div>
    <data_table.Table
      table={@table}
      label="Attendance"
      cards={false}
      empty="Nobody sits at this meeting."
    >
      view cell(row, field) {
        if field != "signature" {
          "{@table.cell_text(row, field)}"
        } else if row.signs {
          <span class="signature"></span>
        }
      }
    </data_table.Table>
    <ol class="totals">
      for at, item in items {
        <li>
          "{item.title}: {count_text(turnout, at)}"
          if not turnout.has_quorum(at) { <strong class="danger">", no quorum"</strong> }
        </li>
      }
    </ol>
    if turnout.roll_call is some(roll_call) and not roll_call.corrections.is_empty() {
      <Corrections plan={turnout.plan} roll_call={roll_call}/>
    }
  </div>
}

view Corrections(plan: Plan, roll_call: RollCall) {
  <div class="corrections">
    <h3>"Corrections"</h3>
    <ol>
      for at, correction in roll_call.corrections key at {
        <li>
          <strong>{locale.date(correction.day)}</strong>
          for person, answer in correction.answers key person {
            before = answer_text(roll_call.answer_before(at, person))
            <p>"{name_of(plan.roll, person)}: from “{before}” to “{answer_text(answer)}”"</p>
          }
        </li>
      }
    </ol>
  </div>
}

fn answer_text(answer: Answer) -> Text {
  if answer.missed.is_empty() { return answer.reply.label }
  "{answer.reply.label}, missed {items_text(answer.missed.map(at => at + 1))}"
}

fn attendees(turnout: Turnout) -> List<Attendee> {
  plan = turnout.plan
  members = plan.roll.people.filter(person => plan.in_office.bench.has(person.id))
  (members + plan.substitutes()).map(person => Attendee {
    id: person.id,
    name: person.details.name,
    role: role_of(plan, person),
    part: part_of(turnout, person.id),
    signs: plan.invites(person.id) and turnout.reply(person.id) == :present,
  })
}

fn role_of(plan: Plan, person: Person) -> Text {
  if not plan.in_office.bench.has(person.id) { return "Substitute" }
  if plan.meeting.bench.has(person.id) { "Member" } else { "Member, excused" }
}

fn part_of(turnout: Turnout, person: PersonId) -> Text {
  if not turnout.plan.invites(person) { return "–" }
  if turnout.reply(person) != :present { return turnout.reply(person).label }
  numbers = List.filled_by(turnout.plan.items.size, at => at + 1)
  attended = numbers.filter(number => turnout.has(person, number - 1))
  missed = numbers.filter(number => not attended.has(number))
  if missed.is_empty() { return "The whole meeting" }
  if attended.size <= missed.size {
    "Only {items_text(attended)}"
  } else {
    "All but {items_text(missed)}"
  }
}
