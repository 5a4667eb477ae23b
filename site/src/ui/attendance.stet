// The attendance list that § 34 BetrVG asks to be signed and kept with the minutes. Everyone at the
// table sees it, so it doesn't say why anyone is absent.
import fields
import icons { Icon }
import extra/data_table
import ../model/agenda { Item }
import ../model/languages { Language }
import ../model/phrases { Phrase, phrase_for }
import ../model/plan { Plan }
import ../model/roll { PersonId }
import ../model/roll_call { RollCall }
import ../model/turnout { Turnout }
import ../store
import ./attendance_words { change_text, part_text }
import ./dates { day_text }
import ./figure_words { attendance_text }
import ./language { LanguageChoice }
import ./people { name_of }

pub data Attendee { id: PersonId, name: Text, role: Text, part: Text, signs: Bool }
pub Attendee is fields.Fields

pub view Attendance(turnout: Turnout, items: [Item], language: Language) {
  live rows = attendees(turnout, language)
  live columns = [
    data_table.column("name", "Name"),
    data_table.column("role", language.say(:role)),
    data_table.column(
      "part",
      language.say(if turnout.is_held() { :attended } else { :sits_for }),
      cell_class: "wrap",
    ),
    data_table.column("signature", language.say(:signature), has_data: false),
  ]
  live table = data_table.table(@rows, row => "{row.id}", @columns, is_paged: false)

  <div class="stack">
    <div class="row">
      <div class="heading">
        <h2>{language.say(:attendance_list)}</h2>
        <p>"{language.say(:council)} {store.council.name}"</p>
      </div>
      <div class="row end screen-only">
        <LanguageChoice label="Language of the attendance list"/>
        <button on.click={Window.print()}><Icon name={icons.printer}/>"Print"</button>
      </div>
    </div>
    <data_table.Table
      table={@table}
      label="Attendance"
      cards={false}
      empty={language.say(:nobody_sits)}
    >
      view cell(row, field) {
        if field != "signature" {
          "{@table.cell_text(row, field)}"
        } else if row.signs {
          <span class="signature"></span>
        }
      }
    </data_table.Table>
    <ol class="totals">
      for at, item in items {
        attendance = turnout.attendance(at)
        <li>
          "{item.title}: {attendance_text(turnout, attendance, language)}"
          if not attendance.is_met {
            <strong class="danger">", {language.say(:no_quorum)}"</strong>
          }
        </li>
      }
    </ol>
    if turnout.roll_call is some(roll_call) and not roll_call.corrections.is_empty() {
      <Corrections plan={turnout.plan} roll_call={roll_call} language={language}/>
    }
  </div>
}

view Corrections(plan: Plan, roll_call: RollCall, language: Language) {
  <div class="corrections">
    <h3>{language.say(:corrections)}</h3>
    <ol>
      for at, correction in roll_call.corrections key at {
        <li>
          <strong>{day_text(correction.day, language)}</strong>
          for person, answer in correction.answers key person {
            change = change_text(roll_call.answer_before(at, plan, person), answer, language)
            <p>"{name_of(plan.roll, person)}: {change}"</p>
          }
        </li>
      }
    </ol>
  </div>
}

fn attendees(turnout: Turnout, language: Language) -> List<Attendee> {
  plan = turnout.plan
  members = plan.roll.people.filter(person => plan.in_office.bench.has(person.id))
  (members + plan.substitutes()).map(person => Attendee {
    id: person.id,
    name: person.details.name,
    role: language.say(role_of(turnout, person.id)),
    part: part_of(turnout, person.id, language),
    signs: turnout.is_there_at_all(person.id),
  })
}

fn role_of(turnout: Turnout, person: PersonId) -> Phrase {
  if not turnout.plan.in_office.bench.has(person) { return :substitute }
  if turnout.plan.meeting.bench.has(person) { return :member }
  if turnout.is_there_at_all(person) { :member_after_all } else { :excused_member }
}

fn part_of(turnout: Turnout, person: PersonId, language: Language) -> Text {
  if turnout.is_there_at_all(person) {
    return part_text(turnout.items_for(person), turnout.plan.items.size, language)
  }

  if not turnout.plan.invites(person) { return "–" }
  language.say(phrase_for(turnout.reply(person)))
}
