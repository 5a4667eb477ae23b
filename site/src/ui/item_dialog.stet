// The form for an agenda item, and for who can't sit for it.
import text_search
import unicode
import widgets/combobox { MultiSelect, Option }
import ../model/agenda { Item }
import ../model/council { unsaved }
import ../model/meetings { MeetingId }
import ../model/roll { PersonId }
import ../store
import ./form_dialog { FormDialog }
import ./people { name_of }

pub view ItemDialog(meeting: MeetingId, item: Item, on.close) {
  var title = item.title
  var involved = Picked { people: item.involved }
  var away = Picked { people: item.away }
  var problem = ""

  fn save() {
    entered = Item {
      id: item.id,
      title: unicode.trim(@title),
      involved: @involved.people,
      away: @away.people,
    }

    if entered.title.is_empty() {
      @problem = "Give the item a title."
    } else if not @involved.search.is_blank() or not @away.search.is_blank() {
      // Saving now would leave someone seated whom the secretary believes to be entered.
      @problem = "Pick the name that you typed from the list, or clear it."
    } else {
      save_item(meeting, entered)
      on.close()
    }
  }

  fn remove() {
    remove_item(meeting, item.id)
    on.close()
  }

  <FormDialog
    title="Agenda item"
    saved={store.council.meetings.all.get(meeting)?.items.first_where(it => it.id == item.id)}
    problem={@problem}
    removal={if item.id == unsaved { "" } else { "Delete item" }}
    on.save={save() catch refusal { @problem = refusal.message }}
    on.remove={remove() catch refusal { @problem = refusal.message }}
    on.close={on.close()}
  >
    <label>"Title" <input value={edit @title}/></label>
    <PeopleField id="involved" label="Personally involved" picked={edit @involved}>
      "Anyone whose own transfer, grading or dismissal this is about. They neither discuss it nor vote."
    </PeopleField>
    <PeopleField id="away" label="Away for this item" picked={edit @away}>
      "Anyone who has to come late or leave early."
    </PeopleField>
  </FormDialog>
}

fn save_item(meeting: MeetingId, item: Item) {
  store.change(council => council.meetings.save_item(meeting, item))
}

fn remove_item(meeting: MeetingId, item_id: Int) {
  store.change(council => council.meetings.remove_item(meeting, item_id))
}

data Picked { people: List<PersonId>, search: Text = "" }

view PeopleField(id: HtmlName, label: Str, edit picked: Picked, children: view()) {
  live matches =
    store.roll.people.filter(it => text_search.contains(it.details.name, @picked.search))

  <div class="field">
    <label for={id}>{label}</label>
    <MultiSelect
      id={id}
      placeholder="Type a name"
      chosen={@picked.people.map(person => option_for(person))}
      options={@matches.map(person => option_for(person.id))}
      on.search={@picked.search = value}
      on.change={@picked.people = value.filter_map(option => option.value.to_int())}
    />
    <small class="muted">children()</small>
  </div>
}

fn option_for(person: PersonId) -> Option {
  Option { value: "{person}", label: name_of(store.roll, person) }
}
