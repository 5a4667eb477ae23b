// The first screen, which has the next meeting's table and a list of all the meetings.
import ../model/meetings { Meeting, MeetingId }
import ../store
import ./council_table { CouncilTable }
import ./layout { Layout }
import ./wording { when_and_where }

pub view Overview() at "/" in Layout {
  live by_date = store.council.meetings.by_date()
  live next = @by_date.first_where(((_, it)) => not it.is_held() and it.notice.day >= store.today)

  <title>"Meetings · Substitute Roll"</title>
  <header>
    <hgroup>
      <h1>{store.council.name}</h1>
      <p>"Who has to be invited to each works council meeting, and why."</p>
    </hgroup>
  </header>
  if @next is some((id, meeting)) { <NextMeeting id={id} meeting={meeting}/> }
}

view NextMeeting(id: MeetingId, meeting: Meeting) {
  live plan = store.council.plan(meeting)

  <article class="card stack next">
    <div class="row">
      <hgroup>
        <h2>"Next: {meeting.notice.title}"</h2>
        <p>{when_and_where(meeting.notice)}</p>
      </hgroup>
      <a class="button primary end" href="/meetings/{id}">"See who sits, and why"</a>
    </div>
    <CouncilTable plan={@plan} item={none}/>
  </article>
}
