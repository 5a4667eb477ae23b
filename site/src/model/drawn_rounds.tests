// These try the refill on generated councils, against plain reckonings of what it should give.
import random
import ./bench { Bench, Call }
import ./fixtures { march }
import ./occasion { Occasion }
import ./roll { Details, ListId, Person, PersonId, Roll }
import ./rules { Exhaustion, Rules }

type Third = Size where it <= 2
type Minimum = Size where it <= 5
data Entry { list: Third, is_woman: Bool, is_elected: Bool, is_away: Bool }

data Council { roll: Roll, occasion: Occasion }

fn council_of(entries: [Entry], rules: Rules) -> Council {
  var roll = Roll(entries.size + 1), occasion = Occasion { day: march(9) }
  roll.rules = rules
  lists = [roll.add_list("A", 310), roll.add_list("B", 200), roll.add_list("C", 70)]
  for index, entry in entries {
    details = Details { name: "P{index}", gender: if entry.is_woman { :woman } else { :man } }
    id = roll.add_person(lists[entry.list], details)
    roll.set_elected(id, entry.is_elected)
    if entry.is_away { occasion.away.push(id) }
  }

  Council { roll, occasion }
}

fn Council.sitting(self) -> List<Person> {
  var bench = Bench.elected(@roll)
  _ = bench.refill(@roll, @occasion)
  @roll.people.filter(person => bench.has(person.id))
}

fn Council.open_seats(self, list: ListId) -> Size {
  @roll.candidates(list).count(it => it.is_elected and @occasion.away.has(it.id))
}

fn Council.free(self, list: ListId) -> List<Person> {
  @roll.candidates(list).filter(it => not it.is_elected and not @occasion.away.has(it.id))
}

fn Council.staying(self) -> List<Person> {
  @roll.people.filter(it => it.is_elected and not @occasion.away.has(it.id))
}

// Each list simply sends its next candidates, for as long as it has any.
fn Council.plain_sitting(self) -> List<Person> {
  var sitting = @staying()
  for list in @roll.lists {
    free = @free(list.id)
    sitting.extend(free[..min(free.size, @open_seats(list.id))])
  }

  sitting.sorted_by(person => person.id)
}

fn women_among(people: [Person]) -> Size { people.count(it => it.details.gender == :woman) }

test "the plain order stands whenever it meets the minimum" (entries: [Entry; 16], crosses: Bool) {
  var council =
    council_of(entries, Rules { exhaustion: :leave_empty, minimum_crosses_lists: crosses })
  plain = council.plain_sitting()
  council.roll.rules.minimum = women_among(plain)
  expect council.sitting() == plain
}

test "a minimum that crosses lists is met if it can be" (
  entries: [Entry; 16],
  minimum: Minimum,
  exhaustion: Exhaustion,
) {
  council = council_of(entries, Rules { minimum, exhaustion })
  open = council.roll.lists.sum(list => council.open_seats(list.id))
  free_women = council.roll.lists.sum(list => women_among(council.free(list.id)))
  possible = women_among(council.staying()) + min(open, free_women)
  expect women_among(council.sitting()) >= min(minimum, possible)
}

test "a minimum that stays on its lists is met if they can meet it" (
  entries: [Entry; 16],
  minimum: Minimum,
  exhaustion: Exhaustion,
) {
  council = council_of(entries, Rules { minimum, exhaustion, minimum_crosses_lists: false })
  from_lists = council.roll.lists.sum(
    list => min(council.open_seats(list.id), women_among(council.free(list.id)))
  )
  expect women_among(council.sitting()) >= min(minimum, women_among(council.staying()) + from_lists)
}

data Filled { bench: Bench, calls: List<Call>, sitting: List<Person>, women: Size }

// One round, as it's filled with the council's minimum and with none.
data Compared { roll: Roll, away: List<PersonId>, before: Bench, actual: Filled, plain: Filled }

fn Council.fill(self, take bench: Bench, minimum: Size) -> Filled {
  var roll = copy @roll
  roll.rules.minimum = minimum
  calls = bench.refill(roll, @occasion)
  sitting = roll.people.filter(person => bench.has(person.id))
  Filled { bench, calls, sitting, women: women_among(sitting) }
}

// Rounds under every setting of the rules, with many seats open and often too few women for them.
// Each council has a second round, which starts with borrowed and empty seats as an item's may.
fn drawn_rounds(seed: Int) -> List<Compared> {
  var rng = random.new(seed), rounds = List<Compared>()
  for _ in 0..30 {
    entries = List.filled_by(4 + rng.below(13), _ => {
      is_elected = rng.below(3) == 0
      is_away = is_elected and rng.below(3) > 0
      Entry { list: rng.below(3), is_woman: rng.below(3) == 0, is_elected, is_away }
    })

    minimum = rng.below(entries.count(entry => entry.is_elected) + 1)
    var council = council_of(entries, Rules {
      minimum,
      minimum_crosses_lists: rng.below(2) == 0,
      exhaustion: Exhaustion.all[rng.below(3)],
    })

    var before = Bench.elected(council.roll)
    for _ in 0..2 {
      (actual, plain) = (council.fill(before, minimum), council.fill(before, 0))
      rounds.push(Compared {
        roll: council.roll,
        away: council.occasion.away,
        before,
        actual,
        plain,
      })

      before = actual.bench
      for person in actual.sitting {
        if rng.below(2) == 0 { council.occasion.away.push(person.id) }
      }
    }
  }

  rounds
}

test "one more woman sits for each person who loses their turn" (seed: Int) {
  for round in drawn_rounds(seed) {
    displaced = round.plain.sitting.count(person => not round.actual.sitting.has(person))
    expect round.actual.women >= round.plain.women + displaced
    expect round.actual.sitting.size >= round.plain.sitting.size
  }
}

test "nobody who gets a seat is passed over for the minimum" (seed: Int) {
  for round in drawn_rounds(seed) {
    for skip in round.actual.calls.flat_map(call => call.passed_over) {
      if skip.reason == :gender_minimum { expect not round.actual.bench.has(skip.person) }
    }
  }
}

test "a minimum that seats no more women changes nobody" (seed: Int) {
  for round in drawn_rounds(seed).filter(it => it.actual.women == it.plain.women) {
    expect round.actual.sitting == round.plain.sitting
    if round.actual.women < round.roll.rules.minimum {
      expect round.actual.bench == round.plain.bench
    }
  }
}

// The most women that the rules let sit. A minimum that stays on its lists leaves each list with as
// many seats to fill as in the plain order, borrowed ones included.
fn Compared.most_women(self) -> Size {
  able = @roll.people.filter(person => not @away.has(person.id))
  staying = women_among(able.filter(person => @before.has(person.id)))
  free = able.filter(person => not @before.has(person.id))
  if @roll.rules.minimum_crosses_lists {
    return staying + min(@away.count(id => @before.has(id)), women_among(free))
  }

  staying + @roll.lists.sum(list => {
    on_list = free.filter(person => person.list == list.id)
    min(on_list.count(person => @plain.sitting.has(person)), women_among(on_list))
  })
}

test "the minimum is approached as nearly as the rules allow, and isn't overshot" (seed: Int) {
  for round in drawn_rounds(seed) {
    reachable = min(round.roll.rules.minimum, round.most_women())
    expect round.actual.women == max(round.plain.women, reachable)
  }
}
