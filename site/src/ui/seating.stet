// Who sits for the meeting or for one of its items, and why.
import ../model/meetings { Meeting, MeetingId }
import ../model/roll { PersonId }
import ../model/turnout { Turnout }
import ./absence_dialog { AbsenceDialog, AbsenceDraft }
import ./agenda { Agenda }
import ./council_table { CouncilTable }
import ./explanations { Calls }
import ./people { Face }
import ./seat_menu { SeatMenu }

pub view Seating(id: MeetingId, meeting: Meeting, turnout: Turnout) {
  var chosen: Int? = none
  var absence: AbsenceDraft? = none
  live plan = turnout.plan
  live item = meeting.items.find_where(it => it.id == @chosen)
  live title = if @item is some(at) {
    "Item {at + 1}: {meeting.items[at].title}"
  } else {
    "The meeting as a whole"
  }

  // On a phone the table is below the agenda, where choosing an item would seem to do nothing.
  task show_room {
    restart on @chosen

    if @chosen is not none { Window.scroll_into_view("room") }
  }

  fn begin_absence(person: PersonId) {
    @absence = AbsenceDraft { person, from: meeting.notice.day, to: meeting.notice.day }
  }

  <div class="beside">
    <aside class="screen-only">
      <Agenda id={id} meeting={meeting} turnout={turnout} chosen={edit @chosen}/>
    </aside>
    <div class="stack">
      <div id="room" class="card stack">
        <div class="row">
          <h2>{@title}</h2>
          if not meeting.is_held() {
            <small class="muted end screen-only">"Someone can't sit? Click their seat."</small>
          }
        </div>
        <CouncilTable turnout={turnout} item={@item}>
          view face(person) {
            if meeting.is_held() {
              <Face roll={@plan.roll} person={person}/>
            } else {
              <SeatMenu
                meeting={id}
                item={@item.map(at => meeting.items[at])}
                person={person}
                on.absent={begin_absence(person.id)}
              />
            }
          }
        </CouncilTable>
      </div>
      <Calls
        title="Substitutes for this item only"
        plan={@plan}
        item={@item}
        calls={@plan.calls_for(@item)}
      />
      <Calls
        title="Substitutes for the meeting"
        plan={@plan}
        item={none}
        calls={@plan.meeting.calls}
      />
      <Calls title="Moved up for good" plan={@plan} item={none} calls={@plan.in_office.calls}/>
    </div>
  </div>
  if @absence is some(draft) {
    <AbsenceDialog key={draft.person} initial={draft} on.close={@absence = none}/>
  }
}
