// The screen that says when each substitute sat.
import fields
import icons { Icon }
import locale
import extra/data_table
import ../model/languages { items_text }
import ../model/roll { PersonId }
import ../model/service { Stint, latest_names, stints_by_person }
import ../store
import ./layout { Layout }

pub data SubstituteRow { id: PersonId, name: Text, meetings: Int }
pub SubstituteRow is fields.Fields

pub view Substitutes() at "/substitutes" in Layout {
  live stints = stints_by_person(store.council.meetings)
  live names = latest_names(store.council)
  live rows = @stints.map((id, own) => SubstituteRow { id, name: @names[id], meetings: own.size })
  live columns = [
    data_table.column("name", "Name", width: 280, cell_class: "wrap"),
    data_table.column("meetings", "Meetings attended", width: 180),
    data_table.column("stints", "When, and for whom", cell_class: "wrap", has_data: false),
  ]
  live table = data_table.table(@rows, row => "{row.id}", @columns, is_paged: false)

  <title>"Substitutes · Substitute Roll"</title>
  <header>
    <hgroup>
      <h1>"Substitutes"</h1>
      <p>"Everyone who was present as a substitute at a held meeting of {store.council.name}."</p>
    </hgroup>
    <button class="screen-only" on.click={Window.print()}>
      <Icon name={icons.printer}/>"Print"
    </button>
  </header>
  <data_table.Table
    table={@table}
    label="Substitutes"
    empty="No substitute has been present at a held meeting."
  >
    view cell(row, field) {
      if field != "stints" {
        "{@table.cell_text(row, field)}"
      } else if @stints.get(row.id) is some(own) {
        <ul class="stints">
          for stint in own key stint.meeting {
            <li>
              <a href="/meetings/{stint.meeting}">{locale.date(stint.day)}</a>
              <span>" {stint_text(stint, @names)}"</span>
            </li>
          }
        </ul>
      }
    }
  </data_table.Table>
}

fn stint_text(stint: Stint, names: Map<PersonId, Text>) -> Text {
  texts = stint.covers.map(cover => {
    name = if cover.replaced is some(id) and names.get(id) is some(known) {
      known
    } else {
      "Unknown"
    }

    if cover.items.size == stint.agenda_size {
      "for {name} at the whole meeting"
    } else {
      "for {name} in {items_text(cover.items)}"
    }
  })

  texts.join(", and ")
}
