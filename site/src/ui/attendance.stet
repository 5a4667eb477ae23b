// The attendance list that § 34 BetrVG asks to be signed and kept with the minutes. Everyone at the
// table sees it, so it doesn't say why anyone is absent.
import fields
import icons { Icon }
import extra/data_table
import ../model/agenda { Item }
import ../model/plan { Plan }
import ../model/roll { Person, PersonId }
import ./wording { items_text }

pub data Attendee { id: PersonId, name: Text, role: Text, part: Text, signs: Bool }
pub Attendee is fields.Fields

pub view Attendance(plan: Plan, items: [Item]) {
  live rows = attendees(plan)
  live columns = [
    data_table.column("name", "Name"),
    data_table.column("role", "Role"),
    data_table.column("part", "Sits for", cell_class: "wrap"),
    data_table.column("signature", "Signature", has_data: false),
  ]
  live table = data_table.table(@rows, row => "{row.id}", @columns, is_paged: false)

  <div class="stack">
    <div class="row">
      <h2>"Attendance list"</h2>
      <button class="end screen-only" on.click={Window.print()}>
        <Icon name={icons.printer}/>"Print"
      </button>
    </div>
    <data_table.Table
      table={@table}
      label="Attendance"
      cards={false}
      empty="Nobody sits at this meeting."
    >
      view cell(row, field) {
        if field != "signature" {
          "{@table.cell_text(row, field)}"
        } else if row.signs {
          <span class="signature"></span>
        }
      }
    </data_table.Table>
    <ol class="totals">
      for at, item in items {
        sitting = plan.bench_for(at).attendance()
        <li>
          "{item.title}: {sitting} of {plan.roll.size} seats filled"
          if sitting < plan.quorum() { <strong class="danger">", no quorum"</strong> }
        </li>
      }
    </ol>
  </div>
}

fn attendees(plan: Plan) -> List<Attendee> {
  present = plan.attendees()
  members = plan.roll.people.filter(person => plan.in_office.bench.has(person.id))
  (members + plan.substitutes()).map(person => Attendee {
    id: person.id,
    name: person.details.name,
    role: role_of(plan, person),
    part: if present.has(person) { part_of(plan, person.id) } else { "–" },
    signs: present.has(person),
  })
}

fn role_of(plan: Plan, person: Person) -> Text {
  if not plan.in_office.bench.has(person.id) { return "Substitute" }
  if plan.meeting.bench.has(person.id) { "Member" } else { "Member, excused" }
}

fn part_of(plan: Plan, person: PersonId) -> Text {
  numbers = List.filled_by(plan.items.size, at => at + 1)
  attended = numbers.filter(number => plan.bench_for(number - 1).has(person))
  missed = numbers.filter(number => not attended.has(number))
  if missed.is_empty() { return "The whole meeting" }
  if attended.size <= missed.size {
    "Only {items_text(attended)}"
  } else {
    "All but {items_text(missed)}"
  }
}
