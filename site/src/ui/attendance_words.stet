// The words of the attendance list, in English and in German.
import locale
import time { Date }
import ../model/agenda { Notice }
import ../model/figure { Figure }
import ../model/letter { Language, date_text, time_text }
import ../model/roll_call { Answer, Reply }
import ../model/turnout { Turnout }
import ./wording { amount_text, attendance_text, items_text, when_and_where }

pub table Phrase   | english: Str                   | german: Str {
  heading          | "Attendance list"              | "Anwesenheitsliste"
  council          | "Works council of"             | "Betriebsrat"
  role             | "Role"                         | "Funktion"
  sits_for         | "Sits for"                     | "Nimmt teil"
  attended         | "Attended"                     | "Teilnahme"
  signature        | "Signature"                    | "Unterschrift"
  nobody_sits      | "Nobody sits at this meeting." | "An dieser Sitzung nimmt niemand teil."
  member           | "Member"                       | "Mitglied"
  excused_member   | "Member, excused"              | "Mitglied, entschuldigt"
  member_after_all | "Member, came after all"       | "Mitglied, doch erschienen"
  substitute       | "Substitute"                   | "Ersatzmitglied"
  whole_meeting    | "The whole meeting"            | "Die ganze Sitzung"
  only             | "Only"                         | "Nur"
  all_but          | "All but"                      | "Alle außer"
  missed           | "missed"                       | "ohne"
  no_quorum        | "no quorum"                    | "nicht beschlussfähig"
  corrections      | "Corrections"                  | "Berichtigungen"
}

pub fn say(language: Language, phrase: Phrase) -> Str {
  if language == :german { phrase.german } else { phrase.english }
}

table german_reply(reply: Reply) -> Str {
  :present        => "Anwesend"
  :did_not_come   => "Nicht erschienen"
  :excused_late   => "Zu spät entschuldigt"
  :not_reached    => "Nicht rechtzeitig erreicht"
  :not_needed     => "Erschienen, nicht benötigt"
  :excused        => "Entschuldigt"
  :came_after_all => "Doch erschienen"
}

pub fn say_when_and_where(language: Language, notice: Notice) -> Text {
  if language == :english { return when_and_where(notice) }
  when = "{date_text(notice.day, language)} · {time_text(notice.start, language)}"
  if notice.place.is_empty() { when } else { "{when} · {notice.place}" }
}

pub fn say_date(language: Language, day: Date) -> Text {
  if language == :german { date_text(day, language) } else { locale.date(day) }
}

pub fn say_count(language: Language, turnout: Turnout, figure: Figure) -> Text {
  if language == :english { return attendance_text(turnout, figure) }
  unit = if turnout.is_held() { "anwesend" } else { "Sitzen besetzt" }
  "{amount_text(figure)} von {turnout.plan.roll.size} {unit}"
}

// How much of an agenda of `size` items someone is there for. `attended` has their positions.
pub fn say_part(language: Language, attended: [Size], size: Size) -> Text {
  missed = List.filled_by(size, at => Size(at)).filter(at => not attended.has(at))
  if missed.is_empty() { return say(language, :whole_meeting) }
  if attended.size <= missed.size {
    "{say(language, :only)} {say_items(language, attended)}"
  } else {
    "{say(language, :all_but)} {say_items(language, missed)}"
  }
}

pub fn say_answer(language: Language, answer: Answer) -> Text {
  reply = if language == :german { german_reply(answer.reply) } else { answer.reply.label }
  if answer.missed.is_empty() { return reply }
  "{reply}, {say(language, :missed)} {say_items(language, answer.missed)}"
}

pub fn say_change(language: Language, before: Answer, after: Answer) -> Text {
  (was, now) = (say_answer(language, before), say_answer(language, after))
  if language == :german { "von „{was}“ zu „{now}“" } else { "from “{was}” to “{now}”" }
}

fn say_items(language: Language, positions: [Size]) -> Text {
  numbers = positions.map(at => at + 1)
  if language == :english { return items_text(numbers) }
  "TOP {numbers.map(number => "{number}").join(", ")}"
}
