// The screen for one meeting.
import icons { Icon }
import widgets/dialog
import widgets/tabs
import ../calendar
import ../model/languages { Language }
import ../model/meetings { Meeting, MeetingId }
import ../store
import ./attendance { Attendance }
import ./dates { when_and_where }
import ./form_dialog { warn }
import ./invitations { Invitations }
import ./language
import ./layout { Layout }
import ./meeting_dialog { MeetingDialog }
import ./roll_call_dialog { RollCallDialog }
import ./seating { Seating }

pub view MeetingScreen(id: MeetingId) at "/meetings/{id}" in Layout {
  if store.council.meetings.all.get(id) is some(meeting) {
    <title>"{meeting.notice.title} · Substitute Roll"</title>
    <Details id={id} meeting={meeting}/>
  } else {
    <title>"Not found · Substitute Roll"</title>
    <div class="empty">
      <h1>"This meeting isn't on the roll."</h1>
      <a href="/">"Back to the meetings"</a>
    </div>
  }
}

view Details(id: MeetingId, meeting: Meeting) {
  var chosen = Part.seating

  // The header is printed above the attendance list, so it's then in that list's language.
  live paper_language = if @chosen == :attendance { language.chosen } else { Language.english }

  <header>
    <hgroup>
      <h1>{meeting.notice.title}</h1>
      <p>{when_and_where(meeting.notice, @paper_language)}</p>
    </hgroup>
    <div class="row screen-only">
      if meeting.is_held() {
        <RecordButtons id={id} meeting={meeting}/>
      } else {
        <PlanningButtons id={id} meeting={meeting}/>
      }
    </div>
  </header>
  if meeting.is_held() {
    <p class="alert success" class.screen-only={@paper_language != :english}>
      "This meeting has been held. Its attendance is on record, and later changes leave it alone."
    </p>
  } else if meeting.notice.day < calendar.today {
    <p class="alert warning screen-only">
      "This meeting's day has passed. Check who sat, and record it as held."
    </p>
  }
  <Parts id={id} meeting={meeting} chosen={edit @chosen}/>
}

table Part    | label: Str {
  seating     | "Who sits"
  invitations | "Invitations"
  attendance  | "Attendance"
}

view Parts(id: MeetingId, meeting: Meeting, edit chosen: Part) {
  live parts = Part.all.filter(part => part != :invitations or not meeting.is_held())
  live shown = if @parts.has(@chosen) { @chosen } else { Part.seating }
  live turnout = store.council.turnout(meeting)
  live to_send = store.council.letters_to_send(meeting)

  <tabs.Tabs
    id="parts"
    class="screen-only"
    aria-label="Parts of the meeting"
    items={@parts}
    selected={@shown}
    on.select={@chosen = value}
  >
    view label(part) {
      <span>{part.label}</span>
      if part == :invitations and @to_send > 0 {
        <span class="badge primary">"{@to_send} to send"</span>
      }
    }
  </tabs.Tabs>
  <tabs.Panel id="parts">
    match @shown {
      :seating => <Seating id={id} meeting={meeting} turnout={@turnout}/>
      :attendance => <Attendance
        turnout={@turnout}
        items={meeting.items}
        language={language.chosen}
      />
      :invitations => <Invitations id={id} mailings={store.council.mailings(meeting)}/>
    }
  </tabs.Panel>
}

view PlanningButtons(id: MeetingId, meeting: Meeting) {
  var is_editing = false
  var is_calling_roll = false

  fn begin_roll_call() {
    meeting.check_can_be_held(store.council.plan(meeting), calendar.device_date())
    @is_calling_roll = true
  }

  <button class="ghost" on.click={@is_editing = true}>
    <Icon name={icons.pencil}/>"Edit meeting"
  </button>
  <button
    class.primary={meeting.notice.day <= calendar.today}
    on.click={begin_roll_call() catch refusal { warn(refusal.message) }}
  >
    <Icon name={icons.lock}/>"Record as held"
  </button>
  if @is_editing {
    <MeetingDialog id={id} notice={meeting.notice} on.close={@is_editing = false}/>
  }
  if @is_calling_roll {
    <RollCallDialog id={id} meeting={meeting} on.close={@is_calling_roll = false}/>
  }
}

view RecordButtons(id: MeetingId, meeting: Meeting) {
  var is_correcting = false

  <button class="ghost" on.click={reopen(id)}>"Withdraw the record"</button>
  <button on.click={@is_correcting = true}>
    <Icon name={icons.pencil}/>"Correct the attendance"
  </button>
  if @is_correcting {
    <RollCallDialog id={id} meeting={meeting} on.close={@is_correcting = false}/>
  }
}

action reopen(id: MeetingId) {
  skip if running

  detail = "Its roll call's answers and corrections will be dropped. Who sat will be worked out again, from the lists, absences and rules as they are now."
  if await dialog.confirm(
    "Withdraw this record?",
    detail: detail,
    accept: "Withdraw",
    is_destructive: true,
  ) {
    store.withdraw_record(id)
  }
}
