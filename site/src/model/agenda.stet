// What a meeting is about, and when it is.
import time { Date, TimeOfDay }
import ./roll { PersonId }

pub data Notice { title: Text, day: Date, start: TimeOfDay, place: Text = "" }

// Those in `away` miss only this item, as when they have to leave early.
pub data Item { key id: Int, title: Text, involved: List<PersonId> = [], away: List<PersonId> = [] }

pub fn Item.is_for_everyone(self) -> Bool { @involved.is_empty() and @away.is_empty() }

pub fn Item.leaves_out(self, id: PersonId) -> Bool { @involved.has(id) or @away.has(id) }
