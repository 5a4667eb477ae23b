// What the attendance list says of someone's part in a meeting, and of a correction.
import ../model/languages { Language, items_text }
import ../model/phrases { phrase_for }
import ../model/roll_call { Answer }

// How much of an agenda of `size` items someone is there for. `attended` has their positions.
pub fn part_text(attended: [Size], size: Size, language: Language) -> Text {
  missed = List.filled_by(size, at => Size(at)).filter(at => not attended.has(at))
  if missed.is_empty() { return language.say(:whole_meeting) }
  if attended.size <= missed.size {
    "{language.say(:only)} {items_text(attended, language)}"
  } else {
    "{language.say(:all_but)} {items_text(missed, language)}"
  }
}

pub fn change_text(before: Answer, after: Answer, language: Language) -> Text {
  (was, now) = (quoted(before, language), quoted(after, language))
  "{language.say(:changed_from)} {was} {language.say(:changed_to)} {now}"
}

fn quoted(answer: Answer, language: Language) -> Text {
  "{language.say(:opening_quote)}{answer_text(answer, language)}{language.say(:closing_quote)}"
}

fn answer_text(answer: Answer, language: Language) -> Text {
  reply = language.say(phrase_for(answer.reply))
  if answer.missed.is_empty() { return reply }
  "{reply}, {language.say(:missed)} {items_text(answer.missed, language)}"
}
