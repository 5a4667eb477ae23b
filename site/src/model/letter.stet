// How an invitation is put together as a letter.
import ./agenda { Notice }
import ./invitation { Invitation, Mailing }
import ./languages { Language }
import ./phrases { Phrase }

pub data Letter { subject: Text, body: Text }

table opening(is_substitute: Bool, is_for_items_only: Bool) -> Phrase {
  _    | true => :invites_for_items
  true | _    => :invites_substitute
  _    | _    => :invites_member
}

pub fn write(mailing: Mailing, workplace: Str, language: Language) -> Letter {
  Mailing { invitation, status } = mailing
  heading: Phrase = match status {
    :unsent | :sent => :invitation
    :outdated => :changed
    :withdrawn => :withdrawn
  }

  notice = invitation.notice
  message: List<Text> = if status == :withdrawn {
    [language.say(:withdraws), particulars(notice, language)]
  } else {
    [
      language.say(opening(invitation.is_substitute, invitation.is_for_items_only)),
      particulars(notice, language),
      agenda_text(invitation, language),
      language.say(:request),
    ]
  }

  greeting = "{language.say(:greeting)} {invitation.name},"
  closing = "{language.say(:regards)}\n{language.say(:council)} {workplace}"
  Letter {
    subject: "{language.say(heading)}: {notice.title}, {language.date(notice.day)}",
    body: "{greeting}\n\n{message.join("\n\n")}\n\n{closing}",
  }
}

fn particulars(notice: Notice, language: Language) -> Text {
  clock = language.time(notice.start)
  when = "{language.say(:when)}: {language.date(notice.day)}, {clock}"
  if notice.place.is_empty() { when } else { "{when}\n{language.say(:place)}: {notice.place}" }
}

fn agenda_text(invitation: Invitation, language: Language) -> Text {
  if invitation.agenda.is_empty() { return language.say(:agenda_follows) }
  lines = invitation.agenda.map(line => {
    note = if line.takes_part { "" } else { " ({language.say(:without_you)})" }
    "{line.number}. {line.title}{note}"
  })

  "{language.say(:agenda)}:\n{lines.join("\n")}"
}
