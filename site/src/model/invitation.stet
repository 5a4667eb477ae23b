// What each person has to be told about a meeting. An invitation has no place for why anyone else
// is absent, so a letter can't give away an illness.
import ./agenda { Item, Notice }
import ./plan { Plan }
import ./roll { Person, PersonId }

pub data AgendaLine { number: Int, title: Text, takes_part: Bool }

pub data Invitation {
  person: PersonId,
  name: Text,
  email: Text,
  is_substitute: Bool,
  notice: Notice,
  agenda: List<AgendaLine>,
  is_for_items_only: Bool,
}

pub fn invitations(plan: Plan, notice: Notice, items: [Item]) -> List<Invitation> {
  claim result.map(invitation => invitation.person) == plan.attendees().map(person => person.id)
  claim every a in result {
    every b in result { a.person != b.person or a == b }
  }

  plan.attendees().map(person => invite(person, plan, notice, items))
}

fn invite(person: Person, plan: Plan, notice: Notice, items: [Item]) -> Invitation {
  var agenda = List.filled_by(items.size, at => AgendaLine {
    number: at + 1,
    title: items[at].title,
    takes_part: plan.bench_for(at).has(person.id),
  })

  // Someone who only comes in for an item isn't told about the others.
  is_for_items_only = not plan.meeting.bench.has(person.id)
  if is_for_items_only { agenda.retain(line => line.takes_part) }

  Invitation {
    person: person.id,
    name: person.details.name,
    email: person.details.email,
    is_substitute: not plan.in_office.bench.has(person.id),
    notice,
    agenda,
    is_for_items_only,
  }
}

// An invitation that has gone out is `outdated` if it would now say something else, and `withdrawn`
// if its reader no longer sits at all.
pub type Status = unsent | sent | outdated | withdrawn

pub data Mailing { invitation: Invitation, status: Status }

// Compares the invitations that are due with those that have gone out.
pub fn mailings(due: [Invitation], sent: [Invitation]) -> List<Mailing> {
  withdrawn = sent.filter(earlier => not due.any(invitation => invitation.person == earlier.person))
  withdrawn.map(invitation => Mailing { invitation, status: :withdrawn })
    + due.map(invitation => Mailing { invitation, status: status_of(invitation, sent) })
}

fn status_of(invitation: Invitation, sent: [Invitation]) -> Status {
  earlier = sent.first_where(other => other.person == invitation.person) else return :unsent
  if earlier == invitation { :sent } else { :outdated }
}
