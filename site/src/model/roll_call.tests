import json
import ./council { Council }
import ./fixtures {
  add_meeting, answers_of, fall_ill, february, id_of, involve, is_read_after_edit, march, name_of,
  notice_for, resign, roll_of, thinly_attended, todays_meeting, werk_nord,
}

fn hold(edit council: Council, replies: [(Str, Reply)], missed: [(Str, List<Size>)] = []) {
  answers = answers_of(council.roll, replies, missed)
  council.hold(todays_meeting, march(1), answers: answers)
}

fn answer_of(council: Council, name: Str) -> Answer {
  meeting = council.meetings.all[todays_meeting]
  meeting.roll_call.answer(council.plan(meeting), id_of(council.roll, name))
}

fn uninvited(council: Council) -> List<Text> {
  meeting = council.meetings.all[todays_meeting]
  meeting.uninvited(council.plan(meeting)).map(id => name_of(council.roll, id))
}

test "the answers are recorded beside the plan, and go when the record is withdrawn" {
  var council = werk_nord()
  planned = copy council.meetings.all[todays_meeting]
  plan = council.plan(planned)
  hold(edit council, [("Axel", :did_not_come)], [("Anna", [3, 2])])

  var read_back = json.decode<Council>(json.encode(council))
  expect read_back.meetings.all[todays_meeting].record == plan
  expect answer_of(read_back, "Axel") == Answer { reply: :did_not_come }
  expect answer_of(read_back, "Anna") == Answer { missed: [1, 2] }
  expect answer_of(read_back, "Bert") == Answer {}
  read_back.meetings.reopen(todays_meeting)
  expect read_back.meetings.all[todays_meeting] == planned
}

test "missing all of one's own items is recorded as not having come" {
  var council = werk_nord()
  hold(edit council, [], [("Bea", [2]), ("Berta", [3, 1]), ("Anna", [1, 3])])
  expect ["Bea", "Berta"].all(name => answer_of(council, name) == Answer { reply: :did_not_come })
  expect answer_of(council, "Anna") == Answer { missed: [0, 2] }
}

test "someone can be present at a meeting that has no agenda" {
  var council = werk_nord()
  id = add_meeting(edit council, march(1), [])
  answers = answers_of(council.roll, [("Anna", :present)])
  council.hold(id, march(1), answers: answers)
  expect council.meetings.all[id].roll_call == RollCall {}
}

test "whoever got no invitation needs an answer, unless nobody got one" {
  is_invited = each(true, false)
  var council = werk_nord(is_invited)
  fall_ill(edit council, "Bert", march(1))
  expect uninvited(council) == if is_invited { ["Bodo"] } else { [] }
  if is_invited {
    expect hold(edit council, []) fails :unanswered
    hold(edit council, [("Bodo", :present)])
  } else {
    hold(edit council, [])
  }

  expect answer_of(council, "Bodo") == Answer {}
}

test "an invitation that has to be sent again still counts as one" {
  var council = werk_nord()
  council.meetings.set_notice(todays_meeting, notice_for(february(28)))

  // Every letter now has the wrong day. Anton wasn't on holiday yet, and has had none.
  expect uninvited(council) == ["Anton"]
}

test "a roll call is refused if nobody is present, though one substitute for one item will do" {
  var council = werk_nord()
  others = ["Anna", "Axel", "Arne", "Bert", "Berta"].map(name => (name, Reply.did_not_come))
  expect hold(edit council, others, [("Bea", [2])]) fails :nobody_present
  expect not council.meetings.all[todays_meeting].is_held()
  hold(edit council, others)
}

test "an answer is refused unless the plan seats that person for it" {
  var council = werk_nord()
  expect hold(edit council, [("Anton", :did_not_come)]) fails :not_seated
  expect hold(edit council, [("Bert", :not_reached)]) fails :not_seated
  expect hold(edit council, [], [("Berta", [2])]) fails :not_seated
  expect hold(edit council, [], [("Anna", [4])]) fails :not_seated

  // Arne moves up, and is then a member.
  resign(edit council.roll, "Anton", february(28))
  expect hold(edit council, [("Arne", :not_reached)]) fails :not_seated
}

// The ids are 2 for Anna, 4 for Anton, 9 for Berta and 11 for Bea.
fn is_answer_read(answer: Str, is_held: Bool = true) -> Bool {
  var council = werk_nord()
  if is_held { hold(edit council, []) }
  is_read_after_edit(council, `"first":[]`, `"first":[` + answer + "]")
}

test "a file isn't read with an answer for someone, or an item, that its record doesn't seat" {
  expect is_answer_read(`[2,{"reply":"did_not_come"}]`)
  expect not is_answer_read(`[2,{"reply":"did_not_come"}]`, is_held: false)
  expect not is_answer_read(`[4,{"reply":"did_not_come"}]`)
  expect not is_answer_read(`[4,{"reply":"present"}]`)
  expect not is_answer_read(`[99,{"reply":"present"}]`)
  expect is_answer_read(`[9,{"missed":[2]}]`)
  expect not is_answer_read(`[9,{"missed":[1]}]`)
  expect not is_answer_read(`[9,{"missed":[3]}]`)
  expect not is_answer_read(`[9,{"missed":[-1]}]`)
}

test "a file isn't read with an answer that a roll call wouldn't have recorded" {
  expect is_answer_read(`[11,{"reply":"not_reached"}]`)
  expect not is_answer_read(`[2,{"reply":"not_reached"}]`)
  expect not is_answer_read(`[2,{"reply":"did_not_come","missed":[0]}]`)
  expect not is_answer_read(`[11,{"missed":[1]}]`)
  expect not is_answer_read(`[11,{"missed":[1,1]}]`)
}

fn correct(edit council: Council, replies: [(Str, Reply)], missed: [(Str, List<Size>)] = []) {
  answers = answers_of(council.roll, replies, missed)
  council.meetings.correct(todays_meeting, answers, march(2))
}

test "a correction has only the answers that changed, and one with none isn't added" {
  var council = thinly_attended()
  correct(edit council, [("Axel", :did_not_come), ("Bea", :present)], [("Anna", [3, 2])])
  correct(edit council, [], [("Axel", [1, 2, 3])])
  expect council == thinly_attended()

  correct(edit council, [("Axel", :did_not_come)], [("Anna", [3])])
  expect council.meetings.all[todays_meeting].roll_call.corrections
    == [Correction { day: march(2), answers: answers_of(council.roll, [], [("Anna", [3])]) }]
}

test "a correction is refused without a record, a seat for each answer, and someone present" {
  var planned = werk_nord(), council = thinly_attended()
  expect correct(edit planned, [("Axel", :did_not_come)]) fails :not_held
  expect correct(edit council, [("Bodo", :did_not_come)]) fails :not_seated
  others = ["Anna", "Arne", "Bert", "Berta", "Bea"].map(name => (name, Reply.did_not_come))
  expect correct(edit council, others) fails :nobody_present
  expect council == thinly_attended()
}

test "a file isn't read with a correction that its record doesn't seat, even an overtaken one" {
  var council = thinly_attended()
  correct(edit council, [], [("Berta", [1])])
  correct(edit council, [("Berta", :present)])
  part = `[9,{"reply":"present","missed":[0]}]`
  expect is_read_after_edit(council, part, `[9,{"missed":[2]}]`)
  expect not is_read_after_edit(council, part, `[9,{"missed":[1]}]`)
  expect not is_read_after_edit(council, part, `[4,{"missed":[0]}]`)
}

const anton_for_arne: List<(Str, Reply)> = [("Anton", :came_after_all), ("Arne", :did_not_come)]

test "an excused member stays excused unless they came after all, and for some item" {
  var council = werk_nord()
  hold(edit council, [("Anton", :excused)])
  expect council.meetings.all[todays_meeting].roll_call == RollCall {}
  expect answer_of(council, "Anton") == Answer { reply: :excused }

  correct(edit council, anton_for_arne, [("Anton", [3, 1])])
  read_back = json.decode<Council>(json.encode(council))
  expect answer_of(read_back, "Anton") == Answer { reply: :came_after_all, missed: [0, 2] }
  correct(edit council, anton_for_arne, [("Anton", [1, 2, 3])])
  expect answer_of(council, "Anton") == Answer { reply: :excused }
}

test "only a member whom an absence excused can come after all" {
  var council = werk_nord(is_invited: false)
  resign(edit council.roll, "Anton", february(10))
  for name in ["Arne", "Bodo"] { fall_ill(edit council, name, march(1)) }
  for name in ["Anton", "Bodo", "Berta", "Alma"] {
    expect hold(edit council, [(name, :came_after_all)]) fails :not_seated
    expect hold(edit council, [(name, :excused)]) fails :not_seated
  }

  hold(edit council, [("Arne", :came_after_all), ("Alma", :did_not_come)])
}

test "coming after all gives no seat for an item that concerns the member" {
  var council = werk_nord()
  involve(edit council, "Anton", 1)
  expect hold(edit council, anton_for_arne, [("Anton", [1])]) fails :not_seated
  hold(edit council, anton_for_arne, [("Anton", [2, 3])])
  expect answer_of(council, "Anton") == Answer { reply: :excused }
}

test "a member and their substitute can share a seat, but not for the same item" {
  var council = werk_nord()
  anton = [("Anton", Reply.came_after_all)]
  expect hold(edit council, anton) fails :seat_shared
  expect hold(edit council, anton + [("Axel", :did_not_come)]) fails :seat_shared
  expect hold(edit council, anton, [("Anton", [1]), ("Arne", [3])]) fails :seat_shared
  hold(edit council, anton, [("Anton", [1]), ("Arne", [2, 3])])
  expect correct(edit council, [("Arne", :present)]) fails :seat_shared
}

test "nor can a member share their seat with a substitute for one item, or with no agenda" {
  var council = werk_nord(is_invited: false)
  involve(edit council, "Arne", 1)
  expect hold(edit council, anton_for_arne) fails :seat_shared
  hold(edit council, anton_for_arne + [("Alma", :not_reached)])

  id = add_meeting(edit council, march(1), [])
  answers = answers_of(council.roll, [("Anton", :came_after_all)])
  expect council.hold(id, march(1), answers: answers) fails :seat_shared
}

test "a meeting for which everyone was excused can be recorded if one of them came" {
  var council = Council("Works", roll_of([(100, "Anna*")]))
  fall_ill(edit council, "Anna", march(1))
  _ = add_meeting(edit council, march(1), [])
  expect hold(edit council, []) fails :nobody_present
  hold(edit council, [("Anna", :came_after_all)])
}

test "a file is only read with “Came after all” for an excused member who had their seat" {
  without_arne = `[5,{"reply":"did_not_come"}],`
  expect is_answer_read(without_arne + `[4,{"reply":"came_after_all","missed":[0,1]}]`)
  expect not is_answer_read(without_arne + `[4,{"reply":"came_after_all","missed":[0,1,2]}]`)
  expect not is_answer_read(without_arne + `[4,{"reply":"excused","missed":[0]}]`)
  expect not is_answer_read(`[2,{"reply":"came_after_all"}]`)
  expect not is_answer_read(`[4,{"reply":"came_after_all"}]`)
  expect not is_answer_read(`[6,{"reply":"came_after_all"}]`)
}

test "only a substitute can have come and not been needed, and they aren't someone present" {
  var council = werk_nord()
  for name in ["Axel", "Anton", "Bodo"] {
    expect hold(edit council, [(name, :not_needed)]) fails :not_seated
  }

  others = ["Anna", "Axel", "Bert", "Berta", "Bea"].map(name => (name, Reply.did_not_come))
  expect hold(edit council, others + [("Arne", :not_needed)]) fails :nobody_present
  hold(edit council, [("Arne", :not_needed)], [("Arne", [1, 2, 3])])
  expect answer_of(council, "Arne") == Answer { reply: :not_needed }

  expect is_answer_read(`[11,{"reply":"not_needed"}]`)
  expect not is_answer_read(`[11,{"reply":"not_needed","missed":[1]}]`)
  expect not is_answer_read(`[2,{"reply":"not_needed"}]`)
}
