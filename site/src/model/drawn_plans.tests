// These try whole plans of generated councils, with departures, absences and items. They judge a
// plan without the helpers that the claims use, so they'd notice a slip in one of those.
import json
import random
import time { Date }
import ./agenda { Item }
import ./bench { Bench, Call }
import ./council { Council, unsaved }
import ./figure { Figure }
import ./fixtures { march, notice_for }
import ./occasion { Absence, Occasion }
import ./plan { Plan }
import ./roll { Departure, Details, Person, PersonId, Roll }
import ./roll_call { Answer, Answers, Reply }
import ./rules { Exhaustion, Gender, Rules }
import ./service { stints_by_person }
import ./turnout { Turnout }

const meeting_id = 1
const meeting_day = 4

// Votes are drawn from few values, so that lists often tie, and some have none.
fn drawn_council(seed: Int) -> Council {
  var rng = random.new(seed), roll = Roll(16)
  lists = ["A", "B", "C", "D"].map(name => roll.add_list(name, 60 * rng.below(4)))
  for number in 0..=4 + rng.below(12) {
    details = Details { name: "P{number}", gender: Gender.all[rng.below(3)] }
    id = roll.add_person(lists[rng.below(4)], details)
    roll.set_elected(id, rng.below(3) == 0)
    last_day = march(1 + rng.below(meeting_day))
    if rng.below(6) == 0 {
      roll.set_departure(id, Departure { how: :resigned, last_day })
    }
  }

  roll.rules = Rules {
    minority: Gender.all[rng.below(3)],
    minimum: rng.below(roll.elected_count() + 2),
    minimum_crosses_lists: rng.below(2) == 0,
    exhaustion: Exhaustion.all[rng.below(3)],
  }

  var council = Council("Works", roll)
  ids = roll.people.map(person => person.id)
  for person in ids.filter(_ => rng.below(3) == 0) {
    to = march(meeting_day - 1 + rng.below(3))
    council.save_absence(Absence { id: unsaved, person, excuse: :holiday, from: march(1), to })
  }

  id = council.meetings.add(notice_for(march(meeting_day)))
  for _ in 0..2 {
    (involved, away) = (ids.filter(_ => rng.below(5) == 0), ids.filter(_ => rng.below(8) == 0))
    council.meetings.save_item(id, Item { id: unsaved, title: "Transfer", involved, away })
  }

  council
}

// One round of a plan. `plain` is what it would have given with no minimum.
data Layer { unable: List<PersonId>, before: Bench, after: Bench, calls: List<Call>, plain: Bench }

fn layer(roll: Roll, occasion: Occasion, before: Bench, after: Bench, calls: [Call]) -> Layer {
  var plain = copy before, lenient = copy roll
  lenient.rules.minimum = 0
  _ = plain.refill(lenient, occasion)

  gone = roll.people.filter(it => it.departure is some(left) and left.last_day < occasion.day)
  absent = occasion.absences.filter(it => it.from <= occasion.day <= it.to)
  unable = gone.map(it => it.id) + absent.map(it => it.person) + occasion.involved + occasion.away
  Layer { unable, before, after, calls, plain }
}

// The rounds of moving up are found by comparing each day's plan with that of the day before.
fn layers(council: Council) -> List<Layer> {
  (roll, meeting) = (council.roll, council.meetings.all[meeting_id])
  shown = council.plan(meeting)
  offices = List.filled_by(meeting_day - 1, at => Plan(roll, [], march(at + 1), []).in_office)
    + [shown.in_office]
  var found = List.filled_by(meeting_day - 1, at => {
    (was, now) = (offices[at], offices[at + 1])
    layer(roll, Occasion { day: march(at + 2) }, was.bench, now.bench, now.calls[was.calls.size..])
  })

  day = Occasion { day: march(meeting_day), absences: council.absences }
  found.push(layer(roll, day, shown.in_office.bench, shown.bench_for(none), shown.meeting.calls))
  for at, item in meeting.items {
    occasion = Occasion { ..day, involved: item.involved, away: item.away }
    found.push(
      layer(roll, occasion, shown.bench_for(none), shown.bench_for(at), shown.calls_for(at))
    )
  }

  found
}

fn drawn_layers(seed: u32) -> List<(Roll, Layer)> {
  councils = List.filled_by(10, at => drawn_council(Int(seed) * 10 + at))
  councils.flat_map(council => layers(council).map(found => (council.roll, found)))
}

fn sits(bench: Bench, person: Person) -> Bool { bench.seats.any(seat => seat.holder == person.id) }

fn minority_on(bench: Bench, roll: Roll) -> Int {
  roll.people.count(it => sits(bench, it) and it.details.gender == roll.rules.minority)
}

test "each round keeps all who can sit in their seats, and seats nobody who can't" (seed: u32) {
  for (_, round) in drawn_layers(seed) {
    for at, seat in round.after.seats {
      if seat.holder is some(id) { expect not round.unable.has(id) }
      if round.before.seats[at].holder is some(id) and not round.unable.has(id) {
        expect seat.holder == id
      }
    }
  }
}

test "in every kind of round, a lost turn gains a seat, and its loser has none" (seed: u32) {
  for (roll, round) in drawn_layers(seed) {
    gain = minority_on(round.after, roll) - minority_on(round.plain, roll)
    expect gain >= roll.people.count(it => sits(round.plain, it) and not sits(round.after, it))
    for skip in round.calls.flat_map(call => call.passed_over) {
      if skip.reason != :gender_minimum { continue }
      expect round.after.seats.all(seat => seat.holder != skip.person)
      expect gain > 0 and minority_on(round.after, roll) <= roll.rules.minimum
    }
  }
}

test "everyone who's ahead of a newcomer on their list is named as passed over" (seed: u32) {
  for (roll, round) in drawn_layers(seed) {
    for place, newcomer in roll.people {
      if sits(round.before, newcomer) or not sits(round.after, newcomer) { continue }
      calls = round.calls.filter(call => call.called == newcomer.id)
      expect calls.size == 1
      ahead = roll.people[..place].filter(it => it.list == newcomer.list and not it.is_elected)
      named = calls[0].passed_over.map(skip => skip.person)
      expect named.filter(id => ahead.any(it => it.id == id)) == ahead.map(it => it.id)
    }
  }
}

test "with no minimum, a seat that's to be left empty never borrows" (seed: u32) {
  for (roll, round) in drawn_layers(seed) {
    if roll.rules.exhaustion != :leave_empty { continue }
    for person in roll.people.filter(it => not sits(round.before, it)) {
      expect round.plain.seats.all(seat => seat.holder != person.id or seat.list == person.list)
    }
  }
}

test "a list that lends has filled each of its own open seats itself" (seed: u32) {
  for (roll, round) in drawn_layers(seed) {
    for newcomer in roll.people.filter(it => not sits(round.before, it)) {
      is_lent = round.after.seats.any(it => it.holder == newcomer.id and it.list != newcomer.list)
      if not is_lent { continue }
      for at, was in round.before.seats {
        if was.list == newcomer.list and was.holder is some(id) and round.unable.has(id) {
          expect roll.candidates(was.list).any(it => round.after.seats[at].holder == it.id)
        }
      }
    }
  }
}

fn is_excused(council: Council, plan: Plan, person: Person) -> Bool {
  sits(plan.in_office.bench, person)
    and council.absences.any(
      it => it.person == person.id and it.from <= march(meeting_day) <= it.to
    )
}

test "the plan that's shown is the one that's recorded, and it can be read back" (seed: Int) {
  var council = drawn_council(seed)
  shown = council.plan(council.meetings.all[meeting_id])
  if shown.benches().all(bench => bench.seats.all(seat => seat.holder is none)) {
    if shown.roll.people.any(person => is_excused(council, shown, person)) {
      expect council.hold(meeting_id, march(meeting_day)) fails :nobody_present
    } else {
      expect council.hold(meeting_id, march(meeting_day)) fails :nobody_sits
    }

    return
  }

  council.hold(meeting_id, march(meeting_day))
  expect json.decode<Council>(json.encode(council)).meetings.all[meeting_id].record == shown
}

const member_replies: List<Reply> = [:present, :did_not_come, :excused_late]
const substitute_replies: List<Reply> = member_replies + [:not_reached, :not_needed]

// An answer for everyone who sits for an item, as the form could give it.
fn drawn_answers(plan: Plan, seed: Int) -> Answers {
  var rng = random.new(seed), answers = Answers()
  for person in plan.roll.people {
    items = [Size(0), 1].filter(at => sits(plan.bench_for(at), person))
    if items.is_empty() { continue }
    replies = if sits(plan.in_office.bench, person) { member_replies } else { substitute_replies }
    reply = if rng.below(3) > 0 { Reply.present } else { replies[rng.below(replies.size)] }
    answers[person.id] = Answer { reply, missed: items.reversed().filter(_ => rng.below(4) == 0) }
  }

  answers
}

fn there_for(plan: Plan, entered: Answers, at: Size) -> List<Person> {
  plan.roll.people.filter(person => {
    answer = entered.get(person.id) else return false
    sits(plan.bench_for(at), person) and answer.reply == :present and not answer.missed.has(at)
  })
}

fn came(plan: Plan, entered: Answers) -> List<Person> {
  plan.roll.people.filter(it => [Size(0), 1].any(at => there_for(plan, entered, at).has(it)))
}

// The seats that are drawn with someone in them, for the meeting as a whole.
fn occupied_seats(turnout: Turnout) -> Size {
  turnout.seats(none).count(seat => seat.holder is some(id) and turnout.is_there_for(id, none))
}

fn for_one_item(count: Size, needed: Size) -> Figure {
  Figure { lowest: count, highest: count, is_met: count >= needed }
}

fn over_both_items(first: Size, second: Size, needed: Size) -> Figure {
  Figure {
    lowest: min(first, second),
    highest: max(first, second),
    is_met: first >= needed and second >= needed,
    short_items: [Size(0), 1].filter(at => [first, second][at] < needed),
  }
}

// Holds the meeting with these answers, or else corrects it.
fn is_saved(edit council: Council, entered: Answers, day: Date) -> Bool {
  if council.meetings.all[meeting_id].is_held() {
    council.meetings.correct(meeting_id, entered, day) catch _ { return false }
  } else {
    council.hold(meeting_id, day, answers: entered) catch _ { return false }
  }

  true
}

// Adds an answer for each excused member. Their substitutes mostly make way for those who come.
fn with_excused(council: Council, plan: Plan, take answers: Answers, seed: Int) -> Answers {
  var rng = random.new(seed)
  for member in plan.roll.people.filter(it => is_excused(council, plan, it)) {
    answers[member.id] = Answer {
      reply: if rng.below(3) == 0 { :excused } else { :came_after_all },
      missed: [Size(0), 1].filter(at => not is_left_out(council, member, at) and rng.below(3) == 0),
    }

    for at in [Size(0), 1].filter(at => back_for(council, answers, at).has(member)) {
      if stand_in(plan, member, at) is some(id)
          and rng.below(8) > 0
          and not answers[id].missed.has(at) {
        answers[id].missed.push(at)
      }
    }
  }

  answers
}

fn is_left_out(council: Council, person: Person, at: Size) -> Bool {
  item = council.meetings.all[meeting_id].items[at]
  (item.involved + item.away).has(person.id)
}

fn back_for(council: Council, entered: Answers, at: Size) -> List<Person> {
  council.roll.as_of(march(meeting_day)).people.filter(person => {
    answer = entered.get(person.id) else return false
    answer.reply == :came_after_all
      and not answer.missed.has(at)
      and not is_left_out(council, person, at)
  })
}

// This follows the calls, where the code goes by the seats' positions.
fn stand_in(plan: Plan, member: Person, at: Size) -> PersonId? {
  called = try plan.meeting.calls.first_where(call => call.opening.leaver == member.id)?.called
  if plan.calls_for(at).first_where(call => call.opening.leaver == called) is some(call) {
    call.called
  } else {
    called
  }
}

// Somebody is there, and no member is there along with their own substitute.
fn could_happen(council: Council, plan: Plan, entered: Answers) -> Bool {
  var is_anyone_there = false
  for at in 0..2 {
    (there, back) = (there_for(plan, entered, at), back_for(council, entered, at))
    if back.any(member => there.any(it => it.id == stand_in(plan, member, at))) { return false }
    if not (there + back).is_empty() { is_anyone_there = true }
  }

  is_anyone_there
}

// The figures and the table have just those whom the last answers have there, one to a seat.
fn expect_counted(council: Council, turnout: Turnout, last: Answers) {
  plan = turnout.plan
  (minority, minimum) = (plan.roll.rules.minority, plan.roll.rules.minimum)
  there = [Size(0), 1].map(at => there_for(plan, last, at) + back_for(council, last, at))
  counts = there.map(people => people.size)
  minority_counts = there.map(people => people.count(it => it.details.gender == minority))
  for at in 0..2 {
    expect turnout.attendance(at) == for_one_item(counts[at], 8)
    expect turnout.minority(at) == for_one_item(minority_counts[at], minimum)
  }

  expect turnout.attendance(none) == over_both_items(counts[0], counts[1], 8)
  expect turnout.minority(none) == over_both_items(minority_counts[0], minority_counts[1], minimum)

  back = plan.roll.people.filter(it => [Size(0), 1].any(at => back_for(council, last, at).has(it)))
  made_way = plan.meeting.calls
    .filter(call => back.any(it => it.id == call.opening.leaver))
    .filter_map(call => call.called)
  seated = came(plan, last).count(it => sits(plan.meeting.bench, it) and not made_way.has(it.id))
  expect occupied_seats(turnout) == back.size + seated
}

// Just the substitutes who came are listed, each for the items that they were there for.
fn expect_listed(council: Council, plan: Plan, last: Answers) {
  stints = stints_by_person(council.meetings)
  substitutes = came(plan, last).filter(it => not sits(plan.in_office.bench, it))
  expect stints.keys() == substitutes.map(it => it.id)
  for person in substitutes {
    expect stints[person.id].flat_map(it => it.covers).flat_map(it => it.items).sorted()
      == [Size(0), 1].filter(at => there_for(plan, last, at).has(person))
  }
}

// Tries a roll call and then three corrections, and reads the council back after each.
fn try_roll_calls(take council: Council, plan: Plan, answers_for: fn(Int) -> Answers) {
  var last = Answers()
  for round in 0..4 {
    entered = answers_for(round)
    is_possible = could_happen(council, plan, entered)
    expect is_saved(edit council, entered, march(meeting_day + round)) == is_possible
    if is_possible { last = entered }
    if last.is_empty() { continue }

    read_back = json.decode<Council>(json.encode(council))
    turnout = read_back.turnout(read_back.meetings.all[meeting_id])
    expect turnout.plan == plan
    expect_counted(council, turnout, last)
    expect_listed(read_back, plan, last)
  }
}

test "through a roll call and its corrections, the figures follow the last answers" (seed: u32) {
  council = drawn_council(seed)
  plan = council.plan(council.meetings.all[meeting_id])
  try_roll_calls(council, plan, round => drawn_answers(plan, Int(seed) * 4 + round))
}

test "those who came after all are counted by their last answers, one to a seat" (seed: u32) {
  council = drawn_council(seed)
  plan = council.plan(council.meetings.all[meeting_id])
  expect plan.excused() == plan.roll.people.filter(it => is_excused(council, plan, it))
  try_roll_calls(council, plan, round => {
    invited = drawn_answers(plan, Int(seed) * 4 + round)
    with_excused(council, plan, invited, Int(seed) - round - 1)
  })
}
