// A meeting's agenda, where each item can be chosen to see who sits for it.
import icons { Icon }
import extra/sortable { Sortable }
import ../model/agenda { Item }
import ../model/council { unsaved }
import ../model/meetings { Meeting, MeetingId }
import ../model/turnout { Turnout }
import ../store
import ./figure_words { amount_text, attendance_text, minority_unit }
import ./form_dialog { warn }
import ./item_dialog { ItemDialog }
import ./people { name_of }

// `chosen` is an item's id, or none for the meeting as a whole.
pub view Agenda(id: MeetingId, meeting: Meeting, turnout: Turnout, edit chosen: Int?) {
  var editing: Item? = none
  live is_whole = not meeting.items.any(item => item.id == @chosen)

  <div class="agenda">
    <h2>"Agenda"</h2>
    <button class="plain choice" aria-pressed={@is_whole} on.click={@chosen = none}>
      "The meeting as a whole"
    </button>
    if meeting.is_held() {
      for item in meeting.items {
        <ItemButton meeting={meeting} turnout={turnout} item={item} chosen={edit @chosen}/>
      }
    } else {
      <Sortable
        items={meeting.items}
        id={item => item.id}
        name={item => item.title}
        label="Agenda items"
        on.move={move_item(id, value)}
      >
        view row(item) {
          <div class="entry">
            <ItemButton meeting={meeting} turnout={turnout} item={item} chosen={edit @chosen}/>
            <button
              class="ghost icon small"
              aria-label="Edit {item.title}"
              on.click={@editing = item}
            >
              <Icon name={icons.pencil}/>
            </button>
          </div>
        }
      </Sortable>
      <button class="ghost" on.click={@editing = Item { id: unsaved, title: "" }}>
        <Icon name={icons.plus}/>"Add an item"
      </button>
    }
  </div>
  if @editing is some(item) {
    <ItemDialog key={item.id} meeting={id} item={item} on.close={@editing = none}/>
  }
}

fn move_item(id: MeetingId, move: sortable.Move<Int>) {
  store.change(council => council.meetings.move_item(id, move.id, move.before)) catch refusal {
    warn(refusal.message)
  }
}

view ItemButton(meeting: Meeting, turnout: Turnout, item: Item, edit chosen: Int?) {
  at = meeting.items.find_where(other => other.id == item.id) else return

  <button class="plain choice" aria-pressed={item.id == @chosen} on.click={@chosen = item.id}>
    <Summary turnout={turnout} item={item} at={at}/>
  </button>
}

view Summary(turnout: Turnout, item: Item, at: Size) {
  live attendance = turnout.attendance(at)
  live minority = turnout.minority(at)

  plan = turnout.plan

  <span class="item-title">"{at + 1}. {item.title}"</span>
  for call in plan.calls_for(at).sorted_by(it => it.opening.seat) key call.opening.seat {
    substitute = call.called.map(id => name_of(plan.roll, id)) else "Nobody"
    note = if call.called is some(id) and not turnout.is_there_for(id, at) {
      " (not present)"
    } else {
      ""
    }
    <small class="swap">"{substitute}{note} for {name_of(plan.roll, call.opening.leaver)}"</small>
  }
  if not @attendance.is_met {
    <small class="danger">
      "No quorum"
      if turnout.is_held() { ": {attendance_text(turnout, @attendance)}" }
    </small>
  } else if not @minority.is_met {
    <small class="warning">
      "Below the gender minimum"
      if turnout.is_held() {
        ": {amount_text(@minority)} {minority_unit(turnout, @minority)}"
      }
    </small>
  }
}
