// The two languages of the letters and of the attendance list, and how each writes dates, times and
// the numbers of items. Their words are in phrases.stet.
import json { Json }
import time { Date, TimeOfDay }
import ./phrases { Phrase }

pub table Language | label: Str {
  english          | "English"
  german           | "Deutsch"
}

pub Language is Json

pub fn Language.say(self, phrase: Phrase) -> Str {
  match self {
    :english => phrase.english
    :german => phrase.german
  }
}

// `locale` writes dates in the reader's language, and a letter needs them in its own.
const months: List<Text> = [
  "January", "February", "March", "April", "May", "June", "July", "August", "September", "October",
  "November", "December",
]

pub fn Language.date(self, day: Date) -> Text {
  match self {
    :english => "{day.day} {months[day.month - 1]} {day.year}"
    :german => "{day.day.zero_pad(2)}.{day.month.zero_pad(2)}.{day.year}"
  }
}

pub fn Language.time(self, start: TimeOfDay) -> Text {
  clock = "{start.hour.zero_pad(2)}:{start.minute.zero_pad(2)}"
  match self {
    :english => clock
    :german => "{clock} Uhr"
  }
}

// As in "items 1, 3", for the positions 0 and 2.
pub fn items_text(positions: [Int], language: Language = :english) -> Text {
  noun = language.say(if positions.size == 1 { :item } else { :items })
  "{noun} {positions.map(at => "{at + 1}").join(", ")}"
}
