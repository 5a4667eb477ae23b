// The sentences that explain a plan.
import locale
import ../model/bench { Call }
import ../model/choice { Skip }
import ../model/occasion { Obstacle }
import ../model/plan { Plan }
import ../model/roll { PersonId, Roll }
import ./dates { span_text }
import ./people { list_name, name_of }

pub fn obstacle_text(obstacle: Obstacle) -> Text {
  match obstacle {
    :left(departure) => "{departure.how.label}, last day {locale.date(departure.last_day)}"
    :absent(absence) => "{absence.excuse.label}, {span_text(absence.from, absence.to)}"
    :involved => "Personally involved"
    :away => "Away for this item"
  }
}

pub data SkipLine { names: Text, reason: Text, is_for_minimum: Bool = false }

// Each person who was passed over has a line, except that those who already stand in share one.
pub fn skip_lines(plan: Plan, item: Size?, skips: [Skip]) -> List<SkipLine> {
  var lines = List<SkipLine>(), standing_in = List<Text>(), shared: Size? = none
  for skip in skips {
    name = name_of(plan.roll, skip.person)
    if skip.reason == :already_seated and plan.replaced_at(skip.person, item) is some(replaced) {
      standing_in.push("{name} (for {name_of(plan.roll, replaced)})")
      if shared is some(at) {
        lines[at] = SkipLine { names: standing_in.join(", "), reason: "Already stand in" }
        continue
      }

      shared = lines.size
    }

    lines.push(SkipLine {
      names: name,
      reason: skip_text(plan, item, skip),
      is_for_minimum: skip.reason == :gender_minimum,
    })
  }

  lines
}

fn skip_text(plan: Plan, item: Size?, skip: Skip) -> Text {
  rules = plan.roll.rules
  match skip.reason {
    :unable(obstacle) => obstacle_text(obstacle)
    :already_seated => seated_text(plan, item, skip.person)
    :gender_minimum =>
      "The seat is needed for the minimum of {rules.minimum} for {rules.minority.plural}"
  }
}

fn seated_text(plan: Plan, item: Size?, person: PersonId) -> Text {
  if plan.replaced_at(person, item) is some(replaced) {
    "Already stands in for {name_of(plan.roll, replaced)}"
  } else {
    "Had already moved up to the council"
  }
}

// Which rule led to the list that the substitute is from.
pub fn basis_text(roll: Roll, call: Call) -> Text {
  own_list = list_name(roll, call.vacancy.list)
  may_borrow = roll.rules.exhaustion != :leave_empty
  called = roll.people.first_where(person => person.id == call.called) else {
    return if may_borrow {
      "Every list is exhausted."
    } else {
      "{own_list} is exhausted, and the council's rules leave its seat empty."
    }
  }

  minority = roll.rules.minority.plural
  displaced = call.passed_over.filter(skip => skip.reason == :gender_minimum)
  if called.list == call.vacancy.list {
    return if displaced.is_empty() {
      "Next in line on {own_list}."
    } else {
      "Next in line among the {minority} on {own_list}."
    }
  }

  lender = list_name(roll, called.list)
  had_someone = displaced.any(skip => roll.person(skip.person)?.list == call.vacancy.list)
  if had_someone or not may_borrow {
    "{own_list} has no {minority} left to call, so the minimum takes the seat to {lender}."
  } else {
    "{own_list} is exhausted, so the seat goes to {lender}."
  }
}

pub fn lenders_text(roll: Roll, call: Call) -> Text {
  if roll.rules.exhaustion == :listed_order {
    names = call.lenders.map(lender => list_name(roll, lender.list))
    return "The lists lend in the council's order: {names.join(", then ")}."
  }

  sums = call.lenders.map(lender => {
    quotient = F64(lender.votes) / F64(lender.divisor)
    "{list_name(roll, lender.list)} ({lender.votes} ÷ {lender.divisor} = {quotient.to_fixed(2)})"
  })

  "The lists lend by their next quotient: {sums.join(", then ")}."
}
