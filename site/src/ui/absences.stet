// The screen for absences.
import fields
import icons { Icon }
import locale
import time { Date }
import extra/data_table { DataTable }
import ../calendar
import ../model/occasion { Absence }
import ../store
import ./absence_dialog { AbsenceDialog, AbsenceDraft }
import ./layout { Layout }
import ./people { name_of }
import ./timeline { Timeline }

pub data AbsenceRow { id: Int, name: Text, reason: Text, from: Date, to: Date, meetings: Int }
pub AbsenceRow is fields.Fields

pub view Absences() at "/absences" in Layout {
  var editing: AbsenceDraft? = none
  live columns = [
    data_table.column("name", "Name"),
    data_table.column("reason", "Reason", filter: true),
    data_table.column("from", "From"),
    data_table.column("to", "To"),
    data_table.column("meetings", "Planned meetings"),
    data_table.actions_column("Edit"),
  ]
  live rows = store.council.absences.map(absence => row_for(absence))
  live table = data_table.table(@rows, row => "{row.id}", @columns, default_sort: "-from")

  fn open(id: Int) {
    @editing = store.council.absences.first_where(it => it.id == id).map(it => AbsenceDraft.of(it))
  }

  <title>"Absences · Substitute Roll"</title>
  <header>
    <hgroup>
      <h1>"Absences"</h1>
      <p>"Enter the substitutes' absences too. Only a recorded reason lets one be passed over."</p>
    </hgroup>
    <button
      class="primary"
      on.click={@editing = AbsenceDraft {
        from: calendar.device_date(),
        to: calendar.device_date(),
      }}
    >
      <Icon name={icons.plus}/>"Add an absence"
    </button>
  </header>
  <Timeline on.open={open(value)}/>
  <DataTable table={@table} label="Absences" empty="No absence has been entered.">
    view cell(row, field) {
      match field {
        "from" => "{locale.date(row.from)}"
        "to" => "{locale.date(row.to)}"
        "actions" => {
          <button
            class="ghost icon small"
            aria-label="Edit {row.name}, from {locale.date(row.from)}"
            on.click={open(row.id)}
          >
            <Icon name={icons.pencil}/>
          </button>
        }
        else => "{@table.cell_text(row, field)}"
      }
    }
  </DataTable>
  if @editing is some(draft) {
    <AbsenceDialog key={draft.id} initial={draft} on.close={@editing = none}/>
  }
}

fn row_for(absence: Absence) -> AbsenceRow {
  Absence { id, person, excuse, from, to } = absence
  meetings =
    store.council.meetings.all.count((_, it) => not it.is_held() and absence.covers(it.notice.day))
  AbsenceRow { id, name: name_of(store.roll, person), reason: excuse.label, from, to, meetings }
}
