// The words for a figure, and for its verdict.
import ../model/figure { Figure }
import ../model/languages { Language, items_text }
import ../model/turnout { Turnout }

// As in "4" or "2 to 4".
pub fn amount_text(figure: Figure) -> Text {
  if figure.lowest == figure.highest { return "{figure.lowest}" }
  "{figure.lowest} to {figure.highest}"
}

// `limit` is what had to be met, as in "Quorum of 3".
pub fn verdict_text(limit: Str, figure: Figure) -> Text {
  if figure.is_met { return "{limit} met" }
  if figure.short_items.is_empty() { return "{limit} not met" }
  "{limit} not met for {items_text(figure.short_items)}"
}

// As in "4 of 5 present".
pub fn attendance_text(turnout: Turnout, figure: Figure, language: Language = :english) -> Text {
  share = "{amount_text(figure)} {language.say(:out_of)} {turnout.plan.roll.size}"
  "{share} {attendance_unit(turnout, language)}"
}

pub fn attendance_unit(turnout: Turnout, language: Language = :english) -> Str {
  language.say(if turnout.is_held() { :people_present } else { :seats_filled })
}

// What follows the minority's number, as in "women present".
pub fn minority_unit(turnout: Turnout, figure: Figure) -> Text {
  minority = turnout.plan.roll.rules.minority
  if not turnout.is_held() { return "held by {minority.plural}" }
  is_one = figure.lowest == 1 and figure.highest == 1
  "{if is_one { minority.singular } else { minority.plural }} present"
}
