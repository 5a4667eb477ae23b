// The words of an invitation, in German and in English.
import json { Json }
import time { Date, TimeOfDay }
import ./agenda { Notice }
import ./invitation { Invitation, Mailing }

pub table Language | label: Str {
  english          | "English"
  german           | "Deutsch"
}

pub Language is Json

pub data Letter { subject: Text, body: Text }

table Phrase     | english: Str              | german: Str {
  invitation     | "Invitation"              | "Einladung"
  changed        | "Changed invitation"      | "Geänderte Einladung"
  withdrawn      | "Invitation withdrawn"    | "Rücknahme der Einladung"
  greeting       | "Dear"                    | "Guten Tag"
  when           | "When"                    | "Wann"
  place          | "Where"                   | "Wo"
  agenda         | "Agenda"                  | "Tagesordnung"
  agenda_follows | "The agenda will follow." | "Die Tagesordnung folgt."
  without_you    | "without you"             | "ohne dich"
  regards        | "Kind regards"            | "Mit kollegialen Grüßen"
  council        | "Works council of"        | "Betriebsrat"
}

fn Language.say(self, phrase: Phrase) -> Str {
  if self == :german { phrase.german } else { phrase.english }
}

table opening(language: Language, is_substitute: Bool, is_for_items_only: Bool) -> Str {
  :english | _    | true => "You are invited as a substitute member, for the items below only."
  :english | true | _    => "You are invited to this works council meeting as a substitute member."
  :english | _    | _    => "You are invited to this works council meeting."
  :german  | _    | true => "hiermit lade ich dich als Ersatzmitglied nur zu den folgenden Punkten ein."
  :german  | true | _    => "hiermit lade ich dich als Ersatzmitglied zur Betriebsratssitzung ein."
  :german  | _    | _    => "hiermit lade ich dich zur Betriebsratssitzung ein."
}

table withdrawal(language: Language) -> Str {
  :english => "Your invitation to this works council meeting is withdrawn. Please don't attend."
  :german  => "ich nehme deine Einladung zu dieser Betriebsratssitzung zurück. Bitte nimm nicht teil."
}

table request(language: Language) -> Str {
  :english => "If you can't attend, please tell me at once and say why, so that I can invite a substitute."
  :german  => "Falls du verhindert bist, teile mir das bitte unverzüglich unter Angabe der Gründe mit, damit ich ein Ersatzmitglied laden kann."
}

pub fn write(mailing: Mailing, workplace: Str, language: Language) -> Letter {
  Mailing { invitation, status } = mailing
  heading: Phrase = match status {
    :unsent | :sent => :invitation
    :outdated => :changed
    :withdrawn => :withdrawn
  }

  notice = invitation.notice
  message: List<Text> = if status == :withdrawn {
    [withdrawal(language), particulars(notice, language)]
  } else {
    [
      opening(language, invitation.is_substitute, invitation.is_for_items_only),
      particulars(notice, language),
      agenda_text(invitation, language),
      request(language),
    ]
  }

  greeting = "{language.say(:greeting)} {invitation.name},"
  closing = "{language.say(:regards)}\n{language.say(:council)} {workplace}"
  Letter {
    subject: "{language.say(heading)}: {notice.title}, {date_text(notice.day, language)}",
    body: "{greeting}\n\n{message.join("\n\n")}\n\n{closing}",
  }
}

fn particulars(notice: Notice, language: Language) -> Text {
  clock = time_text(notice.start, language)
  when = "{language.say(:when)}: {date_text(notice.day, language)}, {clock}"
  if notice.place.is_empty() { when } else { "{when}\n{language.say(:place)}: {notice.place}" }
}

pub fn time_text(start: TimeOfDay, language: Language) -> Text {
  unit = if language == :german { " Uhr" } else { "" }
  "{start.hour.zero_pad(2)}:{start.minute.zero_pad(2)}{unit}"
}

fn agenda_text(invitation: Invitation, language: Language) -> Text {
  if invitation.agenda.is_empty() { return language.say(:agenda_follows) }
  lines = invitation.agenda.map(line => {
    note = if line.takes_part { "" } else { " ({language.say(:without_you)})" }
    "{line.number}. {line.title}{note}"
  })

  "{language.say(:agenda)}:\n{lines.join("\n")}"
}

// `locale` writes dates in the reader's language, and a letter needs them in its own.
const months: List<Text> = [
  "January", "February", "March", "April", "May", "June", "July", "August", "September", "October",
  "November", "December",
]

pub fn date_text(day: Date, language: Language) -> Text {
  match language {
    :english => "{day.day} {months[day.month - 1]} {day.year}"
    :german => "{day.day.zero_pad(2)}.{day.month.zero_pad(2)}.{day.year}"
  }
}
