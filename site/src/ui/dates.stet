// Dates and times on the screens and printouts. In English they're written as the device would.
import locale
import time { Date }
import ../model/agenda { Notice }
import ../model/languages { Language }

pub fn day_text(day: Date, language: Language) -> Text {
  match language {
    :english => locale.date(day)
    :german => language.date(day)
  }
}

pub fn when_and_where(notice: Notice, language: Language = :english) -> Text {
  (day, start) = match language {
    :english => (locale.date(notice.day, :full), locale.time(notice.start))
    :german => (language.date(notice.day), language.time(notice.start))
  }

  if notice.place.is_empty() { "{day} · {start}" } else { "{day} · {start} · {notice.place}" }
}

pub fn span_text(from: Date, to: Date) -> Text {
  if from == to { return locale.date(from) }
  start = locale.date(from, if from.year == to.year { :month_and_day } else { :medium })
  "{start} to {locale.date(to)}"
}
