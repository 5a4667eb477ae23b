// How people and their lists are named and colored on every screen.
import avatar { Avatar }
import ../model/roll { ListId, Person, PersonId, Roll }

const color_count = 6

pub fn name_of(roll: Roll, id: PersonId) -> Text { roll.person(id)?.details.name else "Unknown" }

pub fn list_name(roll: Roll, id: ListId) -> Text { roll.list(id)?.name else "Unknown" }

// The number in a class such as "list-2".
pub fn list_color(roll: Roll, id: ListId) -> Int { roll.list_place(id) % color_count + 1 }

pub view Face(roll: Roll, person: Person) {
  <Avatar
    name={person.details.name}
    class="face list-{list_color(roll, person.list)}"
    aria-hidden="true"
  />
}
