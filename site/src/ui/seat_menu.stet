// The menu on a seat, which is the quick way to say that its holder can't sit.
import widgets/menus
import ../model/agenda { Item }
import ../model/meetings { MeetingId }
import ../model/roll { Person }
import ../store
import ./form_dialog { warn }
import ./people { Face }

// `item` is the agenda item that's being shown, if there is one.
pub view SeatMenu(meeting: MeetingId, item: Item?, person: Person, on.absent) {
  <menus.Menu class="plain seat-button" aria-label="Excuse {person.details.name}">
    view label() { <Face roll={store.roll} person={person}/> }
    if item is some(shown) {
      <menus.MenuItem
        on.click={save(meeting, Item { ..shown, involved: shown.involved + [person.id] })}
      >
        "Is personally involved in this item"
      </menus.MenuItem>
      <menus.MenuItem on.click={save(meeting, Item { ..shown, away: shown.away + [person.id] })}>
        "Is away for this item"
      </menus.MenuItem>
    }
    <menus.MenuItem on.click={on.absent()}>"Is absent that day…"</menus.MenuItem>
  </menus.Menu>
}

fn save(meeting: MeetingId, item: Item) {
  store.change(council => council.meetings.save_item(meeting, item)) catch refusal {
    warn(refusal.message)
  }
}
