// The form for adding many candidates at once.
import ../model/pasted { Entry, read_candidates }
import ../model/roll { CandidateList, ListId }
import ../store
import ./form_dialog { FormDialog }

pub view PasteDialog(list: CandidateList, on.close) {
  var text = ""
  var problem = ""

  fn save() {
    entries = read_candidates(@text) catch line {
      @problem = "Line {line.number}: {line.problem}"
      return
    }

    add_all(list.id, entries)
    on.close()
  }

  <FormDialog
    title="Add to {list.name}"
    saved={()}
    problem={@problem}
    on.save={save() catch refusal { @problem = refusal.message() }}
    on.close={on.close()}
  >
    <label>
      "Candidates, in order"
      <textarea
        style.min-height="10rem"
        placeholder="Uta Kern, w, elected\nOle Stein, m, ole@example.org"
        value={edit @text}
      ></textarea>
    </label>
    <small class="muted">
      "Each line has a name and then w, m or d. You can add “elected”, an email address and the person's own votes. Rows from a spreadsheet work too."
    </small>
  </FormDialog>
}

fn add_all(list: ListId, entries: [Entry]) {
  store.change(
    council => for entry in entries {
      id = council.roll.add_person(list, entry.details)
      council.roll.set_elected(id, entry.is_elected)
    }
  )
}
