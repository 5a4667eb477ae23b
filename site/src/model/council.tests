import ./agenda { Item }
import ./fixtures {
  answers_of, id_of, ill, is_read_after_edit, march, notice_for, resign, roll_of, sitting_names,
}
import ./roll_call { Reply }

// The one meeting is on March 9, and its one item concerns Bert.
fn with_meeting() -> (Council, MeetingId) {
  var council = Council("Works", roll_of([(200, "Anna* Alma Arne"), (100, "Bert* Bea")]))
  id = council.meetings.add(notice_for(march(9)))
  bert = id_of(council.roll, "Bert")
  council.meetings.save_item(id, Item { id: unsaved, title: "Transfer", involved: [bert] })
  (council, id)
}

fn names(council: Council, id: MeetingId, item: Size?) -> Text {
  shown = council.plan(council.meetings.all[id])
  sitting_names(shown.roll, shown.bench_for(item))
}

test "a held meeting outlasts a backdated resignation, an absence, a removal and a save" {
  var (council, id) = with_meeting()
  council.hold(id, march(9))
  resign(edit council.roll, "Anna", march(1))
  (illness, bert) = (ill(council.roll, "Bea", march(9)), id_of(council.roll, "Bert"))
  council.save_absence(illness)
  council.remove_person(bert)
  read_back = json.decode<Council>(json.encode(council))
  expect names(read_back, id, none) == "Anna Bert"
  expect names(read_back, id, 0) == "Anna Bea"
  expect read_back.meetings.all[id].items[0].involved == [bert]
}

test "a held meeting refuses every change until it's reopened" {
  var (council, id) = with_meeting()
  council.hold(id, march(9))
  item = council.meetings.all[id].items[0]
  expect council.hold(id, march(9)) fails :already_held
  expect council.meetings.set_notice(id, notice_for(march(10))) fails :already_held
  expect council.meetings.save_item(id, item) fails :already_held
  expect council.meetings.move_item(id, item.id, none) fails :already_held
  expect council.meetings.remove_item(id, item.id) fails :already_held
  expect council.meetings.remove(id) fails :already_held
  council.meetings.reopen(id)
  council.meetings.remove(id)
  expect council.hold(id, march(9)) fails :no_such_meeting
}

test "a later resignation doesn't change a meeting that's reopened" {
  var (council, id) = with_meeting()
  council.hold(id, march(9))
  resign(edit council.roll, "Anna", march(9))
  council.meetings.reopen(id)
  expect names(council, id, none) == "Anna Bert"
}

fn statuses(council: Council, id: MeetingId) -> Text {
  mailings = council.mailings(council.meetings.all[id])
  mailings.map(it => "{it.invitation.name} {it.status.name}").join(", ")
}

test "letters of every status outlast a record, a save and the record's withdrawal" {
  var (council, id) = with_meeting()
  for mailing in council.mailings(council.meetings.all[id]) {
    council.meetings.mark_sent(id, mailing)
  }

  illness = ill(council.roll, "Bea", march(9))
  council.save_absence(illness)
  expect statuses(council, id) == "Bea withdrawn, Anna sent, Alma unsent"
  is_moved = each(false, true)
  if is_moved { council.meetings.set_notice(id, notice_for(march(8))) }
  before = statuses(council, id)

  // Alma had no invitation, so she needs an answer. On the 8th Bea is well, and Alma doesn't sit.
  answers = answers_of(council.roll, if is_moved { [] } else { [("Alma", Reply.not_reached)] })
  council.hold(id, march(9), answers: answers)
  var read_back = json.decode<Council>(json.encode(council))
  read_back.meetings.reopen(id)
  expect statuses(read_back, id) == before
}

test "a meeting can't be held before its day, or with nobody there" {
  var (council, id) = with_meeting()
  expect council.hold(id, march(8)) fails :still_to_come
  council.roll = Roll(3)
  expect council.hold(id, march(9)) fails :nobody_sits
}

test "removing someone takes them out of what's planned" {
  var (council, id) = with_meeting()
  (illness, bert) = (ill(council.roll, "Bert", march(9)), id_of(council.roll, "Bert"))
  council.save_absence(illness)
  council.remove_person(bert)
  expect council.absences.is_empty() and council.meetings.all[id].items[0].involved.is_empty()
}

// The meeting has been held. Anna's id is 2 and Bert's is 6, and Bea, who is 7, sits for the item.
fn is_record_read(part: Str, replacement: Str) -> Bool {
  var (council, id) = with_meeting()
  council.hold(id, march(9))
  is_read_after_edit(council, part, replacement)
}

test "a saved record isn't read with more seats than the council has, or someone in two" {
  start = each(
    `"in_office":{"bench":{"seats":[`,
    `"meeting":{"bench":{"seats":[`,
    `[{"bench":{"seats":[`,
    `"seats":[`,
  )
  expect is_record_read(start, start)
  expect not is_record_read(start, start + `{"list":1,"holder":3},`)
  expect is_record_read(`"holder":7`, `"holder":4`)
  expect not is_record_read(`"holder":7`, `"holder":2`)
}

test "a saved record isn't read unless it goes with its agenda" {
  expect not is_record_read(`"items":[{"bench"`, `"items":[null,{"bench"`)
  expect not is_record_read(`"away":[]}]`, `"away":[]},{"id":9,"title":"More"}]`)
  expect not is_record_read(`"involved":[6]`, `"involved":[]`)
  expect not is_record_read(`"involved":[6]`, `"involved":[6,7]`)
  expect not is_record_read(`"away":[]`, `"away":[2]`)
  expect is_record_read(`"away":[]`, `"away":[3]`)
}

test "a saved roll isn't read with a candidate of no list, or two lists with one id" {
  expect is_record_read(`"id":4,"list":1`, `"id":4,"list":5`)
  expect not is_record_read(`"id":4,"list":1`, `"id":4,"list":3`)
  expect is_record_read(`"lists":[`, `"lists":[{"id":0,"name":"C","votes":1},`)
  expect not is_record_read(`"lists":[`, `"lists":[{"id":5,"name":"C","votes":1},`)
}
