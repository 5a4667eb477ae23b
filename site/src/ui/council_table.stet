// The drawing of the council round its table, with the figures that say whether it can act.
import icons { Icon }
import ../model/figure { Figure }
import ../model/line { Seat }
import ../model/roll { Person }
import ../model/turnout { Turnout }
import ./figure_words { amount_text, attendance_unit, minority_unit, verdict_text }
import ./people { list_color }
import ./plate { Plate }

// `item` is a position in the agenda, or none for the meeting as a whole. `face` draws someone who
// sits.
pub view CouncilTable(turnout: Turnout, item: Size?, face: view(Person)) {
  live roll = turnout.plan.roll
  live seats = turnout.seats(item)
  live order =
    List.filled_by(@seats.size, at => at).sorted_by(at => @roll.list_place(@seats[at].list))
  live half = @order.size.ceil_div(2)

  <figure class="room">
    <ul class="side far" aria-label="Seats on the far side">
      for at in @order[..@half] {
        <Chair turnout={turnout} item={item} seat={@seats[at]} at={at} face={face}/>
      }
    </ul>
    <Figures turnout={turnout} item={item}/>
    <ul class="side" aria-label="Seats on the near side">
      for at in @order[@half..] {
        <Chair turnout={turnout} item={item} seat={@seats[at]} at={at} face={face}/>
      }
    </ul>
    <figcaption>
      for list in @roll.lists {
        <span class="legend list-{list_color(@roll, list.id)}">{list.name}</span>
      }
    </figcaption>
  </figure>
}

view Chair(turnout: Turnout, item: Size?, seat: Seat, at: Size, face: view(Person)) {
  live plate = Plate.of(turnout, item, at, seat.holder)

  <li
    class="chair list-{list_color(turnout.plan.roll, @plate.person?.list else seat.list)}"
    class.substitute={@plate.replaced is not none}
  >
    if @plate.is_occupied and @plate.person is some(person) {
      <span class="token" key={person.id}>face(person)</span>
    } else {
      <span class="token vacant"><Icon name={icons.armchair}/></span>
    }
    <span class="plate">
      <strong>{@plate.person?.details.name else "Nobody"}</strong>
      for position, note in @plate.notes key position {
        <small class.missing={note.says_why_missing}>" {note.text}"</small>
      }
    </span>
  </li>
}

view Figures(turnout: Turnout, item: Size?) {
  live attendance = turnout.attendance(item)
  live minority = turnout.minority(item)
  live rules = turnout.plan.roll.rules

  <div class="tabletop">
    <Reading
      figure={@attendance}
      amount="{amount_text(@attendance)} of {turnout.plan.roll.size}"
      unit={attendance_unit(turnout)}
      limit="Quorum of {turnout.plan.quorum()}"
    />
    if @rules.minimum > 0 {
      <Reading
        figure={@minority}
        amount={amount_text(@minority)}
        unit={minority_unit(turnout, @minority)}
        limit="Minimum of {@rules.minimum}"
      />
    }
  </div>
}

view Reading(figure: Figure, amount: Str, unit: Str, limit: Str) {
  <div class="figure">
    <p><b>{amount}</b>" {unit}"</p>
    <p class="verdict" class.success={figure.is_met} class.danger={not figure.is_met}>
      <Icon name={if figure.is_met { icons.circle_check } else { icons.triangle_alert }}/>
      {verdict_text(limit, figure)}
    </p>
  </div>
}
