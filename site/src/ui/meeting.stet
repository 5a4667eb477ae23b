// The screen for one meeting.
import ../model/meetings { Meeting, MeetingId }
import ../store
import ./layout { Layout }
import ./seating { Seating }
import ./wording { when_and_where }

pub view MeetingScreen(id: MeetingId) at "/meetings/{id}" in Layout {
  if store.council.meetings.all.get(id) is some(meeting) {
    <title>"{meeting.notice.title} · Substitute Roll"</title>
    <Details meeting={meeting}/>
  } else {
    <title>"Not found · Substitute Roll"</title>
    <div class="empty">
      <h1>"This meeting isn't on the roll."</h1>
      <a href="/">"Back to the meetings"</a>
    </div>
  }
}

view Details(meeting: Meeting) {
  live plan = store.council.plan(meeting)

  <header>
    <hgroup>
      <h1>{meeting.notice.title}</h1>
      <p>{when_and_where(meeting.notice)}</p>
    </hgroup>
  </header>
  <Seating meeting={meeting} plan={@plan}/>
}
