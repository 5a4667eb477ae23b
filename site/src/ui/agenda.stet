// A meeting's agenda, where each item can be chosen to see who sits for it.
import ../model/agenda { Item }
import ../model/meetings { Meeting }
import ../model/plan { Plan }
import ./people { name_of }

// `chosen` is an item's id, or none for the meeting as a whole.
pub view Agenda(meeting: Meeting, plan: Plan, edit chosen: Int?) {
  <div class="agenda">
    <h2>"Agenda"</h2>
    <button
      class="plain choice"
      aria-pressed={not meeting.items.any(item => item.id == @chosen)}
      on.click={@chosen = none}
    >
      "The meeting as a whole"
    </button>
    for at, item in meeting.items {
      <button class="plain choice" aria-pressed={item.id == @chosen} on.click={@chosen = item.id}>
        <Summary plan={plan} item={item} at={at}/>
      </button>
    }
  </div>
}

view Summary(plan: Plan, item: Item, at: Size) {
  <span class="item-title">"{at + 1}. {item.title}"</span>
  for call in plan.calls_for(at) key call.opening.seat {
    substitute = call.called.map(id => name_of(plan.roll, id)) else "Nobody"
    <small class="swap">"{substitute} for {name_of(plan.roll, call.opening.leaver)}"</small>
  }
  if plan.bench_for(at).attendance() < plan.quorum() {
    <small class="danger">"No quorum"</small>
  } else if plan.minority_count(at) < plan.roll.rules.minimum {
    <small class="warning">"Below the gender minimum"</small>
  }
}
