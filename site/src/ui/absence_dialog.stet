// The form for an absence.
import time { Date }
import ../model/council { unsaved }
import ../model/occasion { Absence, Excuse }
import ../model/roll { PersonId }
import ../store
import ./form_dialog { FormDialog }

pub data AbsenceDraft {
  id: Int = unsaved,
  person: PersonId? = none,
  excuse: Excuse = :holiday,
  from: Date?,
  to: Date?,
}

pub fn AbsenceDraft.of(absence: Absence) -> AbsenceDraft {
  Absence { id, person, excuse, from, to } = absence
  AbsenceDraft { id, person, excuse, from, to }
}

pub view AbsenceDialog(initial: AbsenceDraft, on.close) {
  var draft = initial
  var problem = ""

  fn save() {
    (some(person), some(from), some(to)) = (@draft.person, @draft.from, @draft.to) else {
      @problem = "Say who is absent, and their first and last day."
      return
    }

    if to < from {
      @problem = "The last day can't be before the first."
      return
    }

    absence = Absence { id: @draft.id, person, excuse: @draft.excuse, from, to }
    store.change(council => council.save_absence(absence))
    on.close()
  }

  fn remove() {
    id = @draft.id
    store.change(council => council.remove_absence(id))
    on.close()
  }

  <FormDialog
    title="Absence"
    saved={store.council.absences.first_where(absence => absence.id == initial.id)}
    problem={@problem}
    removal={if @draft.id == unsaved { "" } else { "Delete absence" }}
    on.save={save() catch refusal { @problem = refusal.message() }}
    on.remove={remove()}
    on.close={on.close()}
  >
    <label>
      "Who"
      <select value={edit @draft.person}>
        <option value="">"Choose someone"</option>
        for list in store.roll.lists {
          <optgroup label={list.name}>
            for person in store.roll.candidates(list.id) {
              <option value="{person.id}">{person.details.name}</option>
            }
          </optgroup>
        }
      </select>
    </label>
    <label>
      "Why"
      <select value={edit @draft.excuse}>
        for excuse in Excuse.all { <option value={excuse.name}>{excuse.label}</option> }
      </select>
    </label>
    <div class="pair">
      <label>"First day" <input type="date" value={edit @draft.from}/></label>
      <label>"Last day" <input type="date" value={edit @draft.to}/></label>
    </div>
  </FormDialog>
}
