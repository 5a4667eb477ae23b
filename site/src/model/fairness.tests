// These try the refill on generated councils, against plain reckonings of what it should give.
import ./bench { Bench }
import ./fixtures { march }
import ./roll { Details, ListId }
import ./rules { Exhaustion, Rules }

type Third = Size where it <= 2
type Minimum = Size where it <= 5
data Entry { list: Third, is_woman: Bool, is_elected: Bool, is_away: Bool }

data Council { roll: Roll, occasion: Occasion }

fn council_of(entries: [Entry], rules: Rules) -> Council {
  var roll = Roll(entries.size + 1), occasion = Occasion { day: march(9) }
  roll.rules = rules
  lists = [roll.add_list("A", 310), roll.add_list("B", 200), roll.add_list("C", 70)]
  for index, entry in entries {
    details = Details { name: "P{index}", gender: if entry.is_woman { :woman } else { :man } }
    id = roll.add_person(lists[entry.list], details)
    roll.set_elected(id, entry.is_elected)
    if entry.is_away { occasion.away.push(id) }
  }

  Council { roll, occasion }
}

fn Council.sitting(self) -> List<Person> {
  var bench = Bench.elected(@roll)
  _ = bench.refill(@roll, @occasion)
  @roll.people.filter(person => bench.has(person.id))
}

fn Council.open_seats(self, list: ListId) -> Size {
  @roll.candidates(list).count(it => it.is_elected and @occasion.away.has(it.id))
}

fn Council.free(self, list: ListId) -> List<Person> {
  @roll.candidates(list).filter(it => not it.is_elected and not @occasion.away.has(it.id))
}

fn Council.staying(self) -> List<Person> {
  @roll.people.filter(it => it.is_elected and not @occasion.away.has(it.id))
}

// Each list simply sends its next candidates, for as long as it has any.
fn Council.plain_sitting(self) -> List<Person> {
  var sitting = @staying()
  for list in @roll.lists {
    free = @free(list.id)
    sitting.extend(free[..min(free.size, @open_seats(list.id))])
  }

  sitting.sorted_by(person => person.id)
}

fn women_among(people: [Person]) -> Size { people.count(it => it.details.gender == :woman) }

test "the plain order stands whenever it meets the minimum" (entries: [Entry; 16], crosses: Bool) {
  var council =
    council_of(entries, Rules { exhaustion: :leave_empty, minimum_crosses_lists: crosses })
  plain = council.plain_sitting()
  council.roll.rules.minimum = women_among(plain)
  expect council.sitting() == plain
}

test "a minimum that crosses lists is met if it can be" (
  entries: [Entry; 16],
  minimum: Minimum,
  exhaustion: Exhaustion,
) {
  council = council_of(entries, Rules { minimum, exhaustion })
  open = council.roll.lists.sum(list => council.open_seats(list.id))
  free_women = council.roll.lists.sum(list => women_among(council.free(list.id)))
  possible = women_among(council.staying()) + min(open, free_women)
  expect women_among(council.sitting()) >= min(minimum, possible)
}

test "a minimum that stays on its lists is met if they can meet it" (
  entries: [Entry; 16],
  minimum: Minimum,
  exhaustion: Exhaustion,
) {
  council = council_of(entries, Rules { minimum, exhaustion, minimum_crosses_lists: false })
  from_lists = council.roll.lists.sum(
    list => min(council.open_seats(list.id), women_among(council.free(list.id)))
  )
  expect women_among(council.sitting()) >= min(minimum, women_among(council.staying()) + from_lists)
}
