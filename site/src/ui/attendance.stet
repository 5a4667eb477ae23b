// The attendance list that § 34 BetrVG asks to be signed and kept with the minutes. Everyone at the
// table sees it, so it doesn't say why anyone is absent.
import fields
import icons { Icon }
import extra/data_table
import ../model/agenda { Item }
import ../model/plan { Plan }
import ../model/roll { Person, PersonId }

pub data Attendee { id: PersonId, name: Text, role: Text, signs: Bool }
pub Attendee is fields.Fields

pub view Attendance(plan: Plan, items: [Item]) {
  live rows = attendees(plan)
  live columns = columns_for(items.size)
  live table = data_table.table(@rows, row => "{row.id}", @columns, is_paged: false)

  <div class="stack">
    <div class="row">
      <h2>"Attendance list"</h2>
      <button class="end screen-only" on.click={Window.print()}>
        <Icon name={icons.printer}/>"Print"
      </button>
    </div>
    <data_table.Table
      table={@table}
      label="Attendance"
      empty="Nobody sits at this meeting."
      cards={false}
      class="pin-first"
    >
      view cell(row, field) {
        if field.to_int() is some(at) {
          if items.get(at) is some(item) {
            <Mark plan={plan} item={item} at={at} person={row.id}/>
          }
        } else if field == "signature" {
          if row.signs { <span class="signature"></span> }
        } else {
          "{@table.cell_text(row, field)}"
        }
      }
    </data_table.Table>
    <ol class="totals">
      for at, item in items {
        sitting = plan.bench_for(at).attendance()
        <li>
          "{item.title}: {sitting} of {plan.roll.size} seats filled"
          if sitting < plan.quorum() { <strong class="danger">", no quorum"</strong> }
        </li>
      }
    </ol>
  </div>
}

view Mark(plan: Plan, item: Item, at: Size, person: PersonId) {
  if plan.bench_for(at).has(person) {
    <span class="success">"Sits"</span>
  } else if item.involved.has(person) {
    <span class="warning">"Involved"</span>
  } else {
    <span class="muted">"–"</span>
  }
}

// An item's column is named by its position in the agenda.
fn columns_for(item_count: Size) -> List<data_table.Column> {
  var columns: List<data_table.Column> = [
    data_table.column("name", "Name"), data_table.column("role", "Role"),
  ]
  for at in 0..item_count {
    columns.push(data_table.column("{at}", "{at + 1}", has_data: false))
  }

  columns.push(data_table.column("signature", "Signature", has_data: false))
  columns
}

fn attendees(plan: Plan) -> List<Attendee> {
  present = plan.attendees()
  members = plan.roll.people.filter(person => plan.in_office.bench.has(person.id))
  (members + plan.substitutes()).map(person => Attendee {
    id: person.id,
    name: person.details.name,
    role: role_of(plan, person),
    signs: present.has(person),
  })
}

fn role_of(plan: Plan, person: Person) -> Text {
  if not plan.in_office.bench.has(person.id) { return "Substitute" }
  if plan.meeting.bench.has(person.id) { "Member" } else { "Member, excused" }
}
