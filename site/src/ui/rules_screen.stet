// The screen for the council's own rules. Each change is saved as it's made.
import unicode
import extra/sortable { Sortable }
import ../model/roll { ListId, SeatCount }
import ../model/rules { Exhaustion, Gender }
import ../store
import ./backup { Backup }
import ./form_dialog { warn }
import ./layout { Layout }

live current = store.roll.rules

pub view RulesScreen() at "/rules" in Layout {
  <title>"Rules · Substitute Roll"</title>
  <header>
    <hgroup>
      <h1>"The council's rules"</h1>
      <p>
        "A change applies at once to who has moved up and to every planned meeting, but to none that has been held."
      </p>
    </hgroup>
  </header>
  <Topic title="The council" note="Its size follows from the number of employees, by § 9 BetrVG.">
    <div class="pair">
      <label>
        "Name of the workplace" <input value={store.council.name} on.change={rename(value)}/>
      </label>
      <label>
        "Seats" <input inputmode="numeric" value={store.roll.size} on.change={resize(value)}/>
      </label>
    </div>
  </Topic>
  <Topic
    title="Gender minimum"
    note="The gender that's in the minority among the staff has a minimum of seats, by § 15 (2) BetrVG. The election notice says how many."
  >
    <MinimumRules/>
  </Topic>
  <Topic title="Exhausted lists" note="A list is exhausted when it has nobody left who could sit.">
    <ExhaustionRules/>
  </Topic>
  <Topic
    title="Your data"
    note="It's kept in this browser and nowhere else, so take a backup now and then."
  >
    <Backup/>
  </Topic>
}

view MinimumRules() {
  <div class="pair">
    <label>
      "Minority gender"
      <select
        value={@current.minority}
        on.change={store.change(it => it.roll.rules.minority = value)}
      >
        for gender in Gender.all { <option value={gender.name}>{gender.plural}</option> }
      </select>
    </label>
    <label>
      "Minimum of seats (0 for none)"
      <input inputmode="numeric" value={@current.minimum} on.change={set_minimum(value)}/>
    </label>
  </div>
  <fieldset>
    <legend>
      "If the minimum needs a seat, and its list has no {@current.minority.plural} left"
    </legend>
    <Choice
      group="crossing"
      label="Look on the other lists"
      is_chosen={@current.minimum_crosses_lists}
      on.choose={store.change(it => it.roll.rules.minimum_crosses_lists = true)}
    >
      "The seat changes lists (Listensprung). If they have none either, the next in line is called."
    </Choice>
    <Choice
      group="crossing"
      label="Stay on the list"
      is_chosen={not @current.minimum_crosses_lists}
      on.choose={store.change(it => it.roll.rules.minimum_crosses_lists = false)}
    >
      "The next in line is called, and the meeting is marked as below the minimum."
    </Choice>
  </fieldset>
}

table describe(exhaustion: Exhaustion) -> (Str, Str) {
  :next_quotient => ("Borrow by the votes", "The list that would have won the next seat lends, as in § 25 (2) BetrVG.")
  :listed_order  => ("Borrow in a fixed order", "The lists lend in the order below.")
  :leave_empty   => ("Leave the seat empty", "Only the gender minimum can bring in someone from another list.")
}

view ExhaustionRules() {
  <fieldset>
    <legend>"If a seat's list is exhausted"</legend>
    for exhaustion in Exhaustion.all {
      (label, detail) = describe(exhaustion)
      <Choice
        group="exhaustion"
        label={label}
        is_chosen={@current.exhaustion == exhaustion}
        on.choose={store.change(it => it.roll.rules.exhaustion = exhaustion)}
      >
        {detail}
      </Choice>
    }
  </fieldset>
  if store.roll.lists.size > 1 {
    <div class="field">
      <h3>"Order of the lists"</h3>
      <small class="muted">
        "This also settles a tie between quotients, so enter the result of any lot here."
      </small>
      <Sortable
        items={store.roll.lists}
        id={list => list.id}
        name={list => list.name}
        label="Order of the lists"
        on.move={move_list(value)}
      >
        view row(list) { {list.name} }
      </Sortable>
    </div>
  }
}

view Topic(title: Str, note: Str, children: view()) {
  <section class="topic">
    <hgroup><h2>{title}</h2><p>{note}</p></hgroup>
    <div class="stack">children()</div>
  </section>
}

view Choice(group: HtmlName, label: Str, is_chosen: Bool, on.choose, children: view()) {
  <label class="option">
    <input
      type="radio"
      name={group}
      aria-label={label}
      checked={is_chosen}
      on.change={on.choose()}
    />
    <span><strong>{label}</strong><small class="muted">children()</small></span>
  </label>
}

const minimum_too_large = "The minimum can't be more than the council's seats."

fn set_minimum(minimum: Size) {
  if minimum > store.roll.size { return warn(minimum_too_large) }
  store.change(council => council.roll.rules.minimum = minimum)
}

fn resize(size: SeatCount) {
  if size < @current.minimum { return warn(minimum_too_large) }
  store.change(council => council.roll.resize(size)) catch refusal { warn(refusal.message()) }
}

fn rename(typed: Str) {
  name = unicode.trim(typed)
  if name.is_empty() { return warn("Enter a name.") }
  store.change(council => council.name = name)
}

fn move_list(move: sortable.Move<ListId>) {
  store.change(council => council.roll.move_list(move.id, move.before)) catch refusal {
    warn(refusal.message())
  }
}
