// Who sits for the meeting or for one of its items, and why.
import ../model/meetings { Meeting, MeetingId }
import ../model/plan { Plan }
import ./agenda { Agenda }
import ./council_table { CouncilTable }
import ./explanations { Calls }

pub view Seating(id: MeetingId, meeting: Meeting, plan: Plan) {
  var chosen: Int? = none
  live item = meeting.items.find_where(it => it.id == @chosen)
  live title = if @item is some(at) {
    "Item {at + 1}: {meeting.items[at].title}"
  } else {
    "The meeting as a whole"
  }

  <div class="seating">
    <aside class="screen-only">
      <Agenda id={id} meeting={meeting} plan={plan} chosen={edit @chosen}/>
    </aside>
    <div class="stack">
      <div class="card stack">
        <h2>{@title}</h2>
        <CouncilTable plan={plan} item={@item}/>
      </div>
      <Calls
        title="Substitutes for this item only"
        plan={plan}
        item={@item}
        calls={plan.calls_for(@item)}
      />
      <Calls
        title="Substitutes for the meeting"
        plan={plan}
        item={none}
        calls={plan.meeting.calls}
      />
      <Calls title="Moved up for good" plan={plan} item={none} calls={plan.in_office.calls}/>
    </div>
  </div>
}
