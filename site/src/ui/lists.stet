// The screen for the candidate lists.
import icons { Icon }
import extra/sortable { Sortable }
import ../calendar
import ../model/council { unsaved }
import ../model/roll { CandidateList, Details, ListId, Person, PersonId }
import ../model/standing { Standing, standings }
import ../store
import ./form_dialog { warn }
import ./layout { Layout }
import ./list_dialog { ListDialog }
import ./paste_dialog { PasteDialog }
import ./people { list_color }
import ./person_dialog { PersonDialog }
import ./wording { obstacle_text }

live standing_today = standings(store.roll, calendar.today)

pub view Lists() at "/lists" in Layout {
  var editing: CandidateList? = none

  <title>"Lists · Substitute Roll"</title>
  <header>
    <hgroup>
      <h1>"Candidate lists"</h1>
      <p>"Substitutes are called from the top down. Drag a name to correct the order."</p>
    </hgroup>
    <button class="primary" on.click={@editing = CandidateList { id: unsaved, name: "", votes: 0 }}>
      <Icon name={icons.plus}/>"Add a list"
    </button>
  </header>
  if store.roll.lists.is_empty() {
    <p class="empty">
      "Add each list that stood at the election. If people voted for single candidates, put them all on one list. Then enter the gender minimum under Rules."
    </p>
  }
  <div class="lists">
    for list in store.roll.lists { <ListCard list={list} on.edit_list={@editing = list}/> }
  </div>
  if @editing is some(list) {
    <ListDialog key={list.id} list={list} on.close={@editing = none}/>
  }
}

view ListCard(list: CandidateList, on.edit_list) {
  var editing: Person? = none
  var is_pasting = false
  live candidates = store.roll.candidates(list.id)
  live seats = @candidates.count(person => person.is_elected)

  fn begin_adding() {
    @editing = Person { id: unsaved, list: list.id, details: Details { name: "", gender: :woman } }
  }

  <article class="card stack list-{list_color(store.roll, list.id)}" aria-label={list.name}>
    <div class="heading">
      <hgroup>
        <h2>{list.name}</h2>
        <p>"{list.votes.with_noun("vote", "votes")} · {@seats.with_noun("seat", "seats")}"</p>
      </hgroup>
      <button
        class="ghost icon small"
        aria-label="Edit the list {list.name}"
        on.click={on.edit_list()}
      >
        <Icon name={icons.pencil}/>
      </button>
    </div>
    if not store.roll.is_in_vote_order(list.id) {
      <p class="alert warning">
        "This isn't the order of the votes. "
        <button class="link" on.click={order_by_votes(list.id)}>"Sort by votes"</button>
      </p>
    }
    <Sortable
      items={@candidates}
      id={person => person.id}
      name={person => person.details.name}
      label="Candidates of {list.name}"
      on.move={move_person(value)}
    >
      view row(person) { <Candidate person={person} on.open={@editing = person}/> }
    </Sortable>
    <div class="row screen-only">
      <button class="small" aria-label="Add a candidate to {list.name}" on.click={begin_adding()}>
        <Icon name={icons.plus}/>"Add a candidate"
      </button>
      <button
        class="ghost small"
        aria-label="Paste several into {list.name}"
        on.click={@is_pasting = true}
      >
        <Icon name={icons.clipboard_paste}/>"Paste several"
      </button>
    </div>
  </article>
  if @is_pasting {
    <PasteDialog list={list} on.close={@is_pasting = false}/>
  }
  if @editing is some(person) {
    <PersonDialog key={person.id} person={person} on.close={@editing = none}/>
  }
}

view Candidate(person: Person, on.open) {
  standing = @standing_today.get(person.id) else return
  Details { name, gender, votes, .. } = person.details

  <div class="candidate" class.gone={standing == :gone}>
    <span class="about">
      <strong>{name}</strong>
      <small class="muted">
        {gender.label}
        if votes is some(count) { " · {count.with_noun("vote", "votes")}" }
        if person.departure is some(departure) { " · {obstacle_text(:left(departure))}" }
      </small>
    </span>
    <span class="badge" class.sits={standing is :member | :moved_up}>
      {standing_text(standing)}
    </span>
    <button class="ghost icon small" aria-label="Edit {name}" on.click={on.open()}>
      <Icon name={icons.pencil}/>
    </button>
  </div>
}

fn standing_text(standing: Standing) -> Text {
  match standing {
    :member => "Member"
    :moved_up => "Moved up"
    :substitute(turn) => "Substitute {turn}"
    :gone => "Has left"
  }
}

fn move_person(move: sortable.Move<PersonId>) {
  store.change(council => council.roll.move_person(move.id, move.before)) catch refusal {
    warn(refusal.message())
  }
}

fn order_by_votes(list: ListId) { store.change(council => council.roll.order_by_votes(list)) }
