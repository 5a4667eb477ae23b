// The first screen, which has the next meeting's table and a list of all the meetings.
import locale
import ../model/agenda { Notice }
import ../model/meetings { Meeting }
import ../store
import ./council_table { CouncilTable }
import ./layout { Layout }

pub view Overview() at "/" in Layout {
  live by_date = store.council.meetings.by_date()
  live next = @by_date.first_where(((_, it)) => not it.is_held() and it.notice.day >= store.today)

  <title>"Meetings · Substitute Roll"</title>
  <header>
    <hgroup>
      <h1>{store.council.name}</h1>
      <p>"Who has to be invited to each works council meeting, and why."</p>
    </hgroup>
  </header>
  if @next is some((_, meeting)) { <NextMeeting meeting={meeting}/> }
}

view NextMeeting(meeting: Meeting) {
  live plan = store.council.plan(meeting)

  <article class="card stack next">
    <hgroup>
      <h2>"Next: {meeting.notice.title}"</h2>
      <p>{when_and_where(meeting.notice)}</p>
    </hgroup>
    <CouncilTable plan={@plan} item={none}/>
  </article>
}

fn when_and_where(notice: Notice) -> Text {
  when = "{locale.date(notice.day, :full)} · {locale.time(notice.start)}"
  if notice.place.is_empty() { when } else { "{when} · {notice.place}" }
}
