// The form for a candidate, which also records their leaving.
import time { Date }
import unicode
import widgets/dialog
import ../calendar
import ../model/council { unsaved }
import ../model/roll { Departure, Details, Leaving, Person }
import ../model/rules { Gender }
import ../store
import ./form_dialog { FormDialog }

pub view PersonDialog(person: Person, on.close) {
  var name = person.details.name

  // A default could go unnoticed, and would then count toward the minimum or against it.
  var gender: Gender? = if person.id == unsaved { none } else { person.details.gender }
  var email = person.details.email
  var votes = person.details.votes
  var is_elected = person.is_elected
  var leaving = person.departure?.how
  var last_day: Date? = person.departure?.last_day else calendar.device_date()
  var problem = ""

  fn save() {
    chosen = @gender else {
      @problem = "Choose a gender, since the minimum depends on it."
      return
    }

    departure: Departure? = match (@leaving, @last_day) {
      (none, _) => none
      (some(how), some(day)) => Departure { how, last_day: day }
      (some(_), none) => {
        @problem = "Enter their last day."
        return
      }
    }

    details = Details {
      name: unicode.trim(@name),
      gender: chosen,
      email: @email.trim(),
      votes: @votes,
    }

    save_person(Person { ..person, details, is_elected: @is_elected, departure })
    on.close()
  }

  action remove() {
    skip if running

    id = person.id
    detail = "This is for someone who was entered by mistake, and nobody moves up for them. If they have left, record that instead."
    if not await dialog.confirm(
      "Delete {person.details.name}?",
      detail: detail,
      accept: "Delete",
      is_destructive: true,
    ) {
      return
    }

    store.change(council => council.remove_person(id)) catch refusal {
      @problem = refusal.message()
      return
    }

    await on.close()
  }

  <FormDialog
    title="Candidate"
    saved={store.roll.person(person.id)}
    problem={@problem}
    removal={if person.id == unsaved { "" } else { "Delete candidate" }}
    on.save={save() catch refusal { @problem = refusal.message() }}
    on.remove={remove()}
    on.close={on.close()}
  >
    <label>"Name" <input value={edit @name}/></label>
    <label>"Email (optional)" <input type="email" value={edit @email}/></label>
    <div class="pair">
      <label>
        "Gender"
        <select value={edit @gender}>
          <option value="">"Choose"</option>
          for choice in Gender.all { <option value={choice.name}>{choice.label}</option> }
        </select>
      </label>
      <label>"Own votes (optional)" <input inputmode="numeric" value={edit @votes}/></label>
    </div>
    <label><input type="checkbox" checked={edit @is_elected}/>"Won a seat at the election"</label>
    <div class="pair">
      <label>
        "Leaving"
        <select value={edit @leaving}>
          <option value="">"Has not left"</option>
          for choice in Leaving.all { <option value={choice.name}>{choice.label}</option> }
        </select>
      </label>
      if @leaving is not none {
        <label>"Last day" <input type="date" value={edit @last_day}/></label>
      }
    </div>
  </FormDialog>
}

fn save_person(person: Person) {
  store.change(council => {
    edit roll = council.roll
    var id = person.id
    if id == unsaved {
      id = roll.add_person(person.list, person.details)
    } else {
      roll.correct_person(id, person.details)
    }

    roll.set_elected(id, person.is_elected)
    roll.set_departure(id, person.departure)
  })
}
