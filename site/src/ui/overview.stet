// The first screen, which has the next meeting's table and a list of all the meetings.
import icons { Icon }
import locale
import time { TimeOfDay }
import ../calendar
import ../model/agenda { Notice }
import ../model/meetings { Meeting, MeetingId }
import ../store
import ./council_table { CouncilTable }
import ./dates { when_and_where }
import ./layout { Layout }
import ./meeting_dialog { MeetingDialog }
import ./people { Face }

pub view Overview() at "/" in Layout {
  var adding: Notice? = none
  live by_date = store.council.meetings.by_date()
  live next =
    @by_date.first_where(((_, it)) => not it.is_held() and it.notice.day >= calendar.today)
  live planned = @by_date.filter(((_, it)) => not it.is_held())
  live held = @by_date.filter(((_, it)) => it.is_held()).reversed()

  <title>"Meetings · Substitute Roll"</title>
  <header>
    <hgroup>
      <h1>{store.council.name}</h1>
      <p>"Who has to be invited to each works council meeting, and why."</p>
    </hgroup>
    <button on.click={@adding = suggested_notice(@by_date)}>
      <Icon name={icons.plus}/>"Plan a meeting"
    </button>
  </header>
  <div class="columns">
    if @next is some((id, meeting)) {
      <NextMeeting id={id} meeting={meeting}/>
    } else {
      <div class="card empty wide">
        <Icon name={icons.armchair}/>
        <h2>"No meeting is coming up"</h2>
        <p>"Plan one, and you'll see who sits at the table that day."</p>
      </div>
    }
    <div class="stack">
      <MeetingList title="Planned" meetings={@planned} empty="No meeting is planned."/>
      <MeetingList title="Held" meetings={@held} empty="No meeting has been recorded yet."/>
    </div>
  </div>
  if @adding is some(notice) {
    <MeetingDialog id={none} notice={notice} on.close={@adding = none}/>
  }
}

// A council tends to meet at the same time and in the same room.
fn suggested_notice(meetings: [(MeetingId, Meeting)]) -> Notice {
  today = calendar.device_date()
  (title, day) = ("Regular meeting", today.plus_days(7) else today)
  if meetings.last() is some((_, latest)) { return Notice { ..latest.notice, title, day } }
  Notice { title, day, start: TimeOfDay { hour: 9, minute: 0, second: 0, ms: 0 } }
}

view NextMeeting(id: MeetingId, meeting: Meeting) {
  live turnout = store.council.turnout(meeting)

  <article class="card stack wide">
    <div class="row">
      <hgroup>
        <h2>"Next: {meeting.notice.title}"</h2>
        <p>{when_and_where(meeting.notice)}</p>
      </hgroup>
      <a class="button primary end" href="/meetings/{id}">"See who sits, and why"</a>
    </div>
    <CouncilTable turnout={@turnout} item={none}>
      view face(person) { <Face roll={@turnout.plan.roll} person={person}/> }
    </CouncilTable>
  </article>
}

view MeetingList(title: Str, meetings: [(MeetingId, Meeting)], empty: Str) {
  <div>
    <h2>{title}</h2>
    if meetings.is_empty() { <p class="muted">{empty}</p> }
    <ul aria-label={title}>
      for (id, meeting) in meetings key id { <MeetingRow id={id} meeting={meeting}/> }
    </ul>
  </div>
}

view MeetingRow(id: MeetingId, meeting: Meeting) {
  live turnout = store.council.turnout(meeting)
  live substitutes = @turnout.substitutes().map(person => person.details.name)
  live to_send = store.council.letters_to_send(meeting)
  live day = meeting.notice.day

  <li>
    <a
      class="meeting"
      href="/meetings/{id}"
      aria-label="{meeting.notice.title} on {locale.date(@day)}"
    >
      <span class="leaf">
        <small>{locale.date(@day, :short_month)}</small>
        <b>"{@day.day}"</b>
        if @day.year != calendar.today.year { <small>"{@day.year}"</small> }
      </span>
      <span class="about">
        <strong>{meeting.notice.title}</strong>
        <small class="muted">
          if @substitutes.is_empty() { "No substitutes" } else { "With {@substitutes.join(", ")}" }
        </small>
        if @turnout.ever_lacks_quorum() {
          <span class="badge danger">"No quorum"</span>
        }
        if not meeting.is_held() and @day < calendar.today {
          <span class="badge warning">"Not recorded yet"</span>
        } else if @to_send > 0 {
          <span class="badge primary">"{@to_send.with_noun("letter", "letters")} to send"</span>
        }
      </span>
    </a>
  </li>
}
