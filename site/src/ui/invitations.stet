// A meeting's letters, and which of them still have to go out.
import icons { Icon }
import widgets/toasts
import ../model/invitation { Mailing, Status }
import ../model/languages { items_text }
import ../model/letter { Letter, write }
import ../model/meetings { MeetingId }
import ../model/roll { PersonId }
import ../store
import ./form_dialog { warn }
import ./language { LanguageChoice }

table badge_for(status: Status) -> (Str, Literal) {
  :unsent    => ("To send", "")
  :sent      => ("Sent", "success")
  :outdated  => ("Send again", "warning")
  :withdrawn => ("To withdraw", "danger")
}

pub view Invitations(id: MeetingId, mailings: [Mailing]) {
  var chosen: PersonId? = mailings.first()?.invitation.person

  // A withdrawal leaves the list once it's marked as sent. No other letter takes its place, since a
  // double click would mark that one too.
  live shown = mailings.find_where(mailing => mailing.invitation.person == @chosen)
  live pending = mailings.filter(mailing => mailing.status != :sent)

  fn show(person: PersonId) {
    @chosen = person
    Window.scroll_into_view("subject")
  }

  if mailings.is_empty() {
    <p class="empty">"Nobody sits at this meeting, so there's nobody to invite."</p>
    return
  }

  <div class="beside">
    <div class="stack screen-only">
      <div class="recipients">
        for at, mailing in mailings key mailing.invitation.person {
          <Recipient
            mailing={mailing}
            aria-pressed={at == @shown}
            on.click={show(mailing.invitation.person)}
          />
        }
      </div>
      <button disabled={@pending.is_empty()} on.click={mark_sent(id, @pending)}>
        "Mark all as sent"
      </button>
    </div>
    if @shown is some(at) {
      <LetterSheet id={id} mailing={mailings[at]}/>
    } else {
      <p class="card empty">"Choose someone to see their letter."</p>
    }
  </div>
}

view Recipient(mailing: Mailing, ...button) {
  Mailing { invitation, status } = mailing
  (word, tone) = badge_for(status)

  <button class="plain recipient" ...>
    <span>
      <strong>{invitation.name}</strong>
      if invitation.is_for_items_only {
        <small class="muted">
          "Substitute for {items_text(invitation.agenda.map(line => line.number - 1))}"
        </small>
      } else if invitation.is_substitute {
        <small class="muted">"Substitute"</small>
      }
    </span>
    <span class="badge {tone}">{word}</span>
  </button>
}

view LetterSheet(id: MeetingId, mailing: Mailing) {
  live draft = write(mailing, store.council.name, language.chosen)

  <div class="stack">
    <div class="row screen-only">
      <LanguageChoice label="Language of the letters"/>
      <button class="ghost end" on.click={copy_letter(@draft)}>
        <Icon name={icons.clipboard}/>"Copy"
      </button>
      <a
        class="button ghost"
        href="mailto:{mailing.invitation.email}?subject={@draft.subject}&body={@draft.body.replace("\n", "\r\n")}"
      >
        <Icon name={icons.mail}/>"Open in mail"
      </a>
      <button disabled={mailing.status == :sent} on.click={mark_sent(id, [mailing])}>
        <Icon name={icons.check}/>"Mark as sent"
      </button>
    </div>
    <article class="card letter">
      <h2 id="subject">{@draft.subject}</h2>
      <p>{@draft.body}</p>
    </article>
    <small class="muted screen-only">
      "The page sends nothing itself. Once a letter is marked as sent, it tells you if a change calls for another."
    </small>
  </div>
}

fn mark_sent(id: MeetingId, mailings: List<Mailing>) {
  store.change(
    council => for mailing in mailings { council.meetings.mark_sent(id, mailing) }
  ) catch refusal {
    warn(refusal.message)
  }
}

action copy_letter(draft: Letter) {
  restart if running

  if await Clipboard.write("{draft.subject}\n\n{draft.body}") {
    toasts.show("Copied.", kind: :success)
  } else {
    warn("This browser wouldn't copy it.")
  }
}
