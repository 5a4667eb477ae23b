// The drawing of the council round its table, with the figures that say whether it can act.
import icons { Icon }
import ../model/line { Seat }
import ../model/plan { Plan }
import ../model/roll { Person }
import ./people { list_color, name_of }

// `item` is a position in the agenda, or none for the meeting as a whole. `face` draws someone who
// sits.
pub view CouncilTable(plan: Plan, item: Size?, face: view(Person)) {
  live seats = plan.bench_for(item).seats
  live order =
    List.filled_by(@seats.size, at => at).sorted_by(at => plan.roll.list_place(@seats[at].list))
  live half = @order.size.ceil_div(2)

  <figure class="room">
    <ul class="side far" aria-label="Seats on the far side">
      for at in @order[..@half] {
        <Chair plan={plan} seat={@seats[at]} at={at} face={face}/>
      }
    </ul>
    <Figures plan={plan} item={item}/>
    <ul class="side" aria-label="Seats on the near side">
      for at in @order[@half..] {
        <Chair plan={plan} seat={@seats[at]} at={at} face={face}/>
      }
    </ul>
    <figcaption>
      for list in plan.roll.lists {
        <span class="legend list-{list_color(plan.roll, list.id)}">{list.name}</span>
      }
    </figcaption>
  </figure>
}

view Chair(plan: Plan, seat: Seat, at: Size, face: view(Person)) {
  live sitter = if seat.holder is some(id) { plan.roll.person(id) } else { none }
  live replaced = plan.replaced_by(seat.holder, at)

  <li
    class="chair list-{list_color(plan.roll, @sitter?.list else seat.list)}"
    class.substitute={@replaced is not none}
  >
    if @sitter is some(person) {
      <span class="token" key={person.id}>face(person)</span>
    } else {
      <span class="token vacant"><Icon name={icons.armchair}/></span>
    }
    <span class="plate">
      <strong>{@sitter?.details.name else "Nobody"}</strong>
      if @replaced is some(id) {
        <small>" for {name_of(plan.roll, id)}"</small>
      } else if @sitter is some(person) and not person.is_elected {
        <small>" moved up"</small>
      }
    </span>
  </li>
}

view Figures(plan: Plan, item: Size?) {
  live attendance = plan.bench_for(item).attendance()
  live minority = plan.minority_count(item)
  live rules = plan.roll.rules

  <div class="tabletop">
    <Figure
      amount="{@attendance} of {plan.roll.size}"
      is_met={@attendance >= plan.quorum()}
      unit="seats filled"
      limit="Quorum of {plan.quorum()}"
    />
    if @rules.minimum > 0 {
      <Figure
        amount="{@minority}"
        is_met={@minority >= @rules.minimum}
        unit="held by {@rules.minority.plural}"
        limit="Minimum of {@rules.minimum}"
      />
    }
  </div>
}

view Figure(amount: Str, unit: Str, limit: Str, is_met: Bool) {
  <div class="figure">
    <p><b>{amount}</b>" {unit}"</p>
    <p class="verdict" class.success={is_met} class.danger={not is_met}>
      <Icon name={if is_met { icons.circle_check } else { icons.triangle_alert }}/>
      if is_met { "{limit} met" } else { "{limit} not met" }
    </p>
  </div>
}
