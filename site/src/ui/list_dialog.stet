// The form for a candidate list's name and votes.
import unicode
import ../model/council { unsaved }
import ../model/roll { CandidateList }
import ../store
import ./form_dialog { FormDialog }

pub view ListDialog(list: CandidateList, on.close) {
  var name = list.name
  var votes: Size? = if list.id == unsaved { none } else { list.votes }
  var problem = ""

  fn save() {
    count = @votes else {
      @problem = "Enter the number of votes that the list got."
      return
    }

    (id, entered) = (list.id, unicode.trim(@name))
    store.change(council => {
      if id == unsaved {
        _ = council.roll.add_list(entered, count)
      } else {
        council.roll.correct_list(id, entered, count)
      }
    })

    on.close()
  }

  fn remove() {
    id = list.id
    store.change(council => council.roll.remove_list(id))
    on.close()
  }

  <FormDialog
    title="Candidate list"
    saved={store.roll.list(list.id)}
    problem={@problem}
    removal={if list.id == unsaved { "" } else { "Delete list" }}
    on.save={save() catch refusal { @problem = refusal.message() }}
    on.remove={remove() catch refusal { @problem = refusal.message() }}
    on.close={on.close()}
  >
    <label>"Name" <input value={edit @name}/></label>
    <label>"Votes for the list" <input inputmode="numeric" value={edit @votes}/></label>
    <small class="muted">
      "The votes decide which list lends a substitute when another runs out."
    </small>
  </FormDialog>
}
