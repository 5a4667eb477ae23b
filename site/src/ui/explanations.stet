// Who was called to each open seat, and why those ahead of them were passed over.
import ../model/bench { Call }
import ../model/plan { Plan }
import ./people { Face, name_of }
import ./wording { basis_text, lenders_text, obstacle_text, skip_lines }

pub view Calls(title: Str, plan: Plan, item: Size?, calls: [Call]) {
  if calls.is_empty() { return }

  <div class="calls">
    <h3>{title}</h3>
    for position, call in calls.sorted_by(it => it.opening.seat) key position {
      <Explanation plan={plan} item={item} call={call}/>
    }
  </div>
}

view Explanation(plan: Plan, item: Size?, call: Call) {
  live leaver = name_of(plan.roll, call.opening.leaver)
  live called = plan.roll.people.first_where(person => person.id == call.called)

  <article class="call">
    <div class="opening">
      <h4>{@leaver}</h4>
      <p>{obstacle_text(call.opening.cause)}</p>
    </div>
    <ol aria-label="The line for the seat of {@leaver}">
      for position, line in skip_lines(plan, item, call.passed_over) key position {
        <li class="skip">
          <span class="sr-only">"Passed over: "</span>
          <span class="name">{line.names}</span>
          <small class.warning={line.is_for_minimum}>" {line.reason}"</small>
        </li>
      }
      <li class="outcome">
        if @called is some(person) {
          <Face roll={plan.roll} person={person}/>
        } else {
          <span class="nobody"></span>
        }
        <div>
          <strong>{@called?.details.name else "Nobody can be called"}</strong>
          <p>{basis_text(plan.roll, call)}</p>
          if call.lenders.size > 1 { <p>{lenders_text(plan.roll, call)}</p> }
        </div>
      </li>
    </ol>
  </article>
}
