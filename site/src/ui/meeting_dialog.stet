// The form for a meeting's title, time and place.
import router
import time { Date, TimeOfDay }
import unicode
import widgets/dialog
import ../model/agenda { Notice }
import ../model/meetings { MeetingId }
import ../store
import ./form_dialog { FormDialog }

// `id` is none for a new meeting.
pub view MeetingDialog(id: MeetingId?, notice: Notice, on.close) {
  var title = notice.title
  var day: Date? = notice.day
  var start: TimeOfDay? = notice.start
  var place = notice.place
  var problem = ""

  fn save() {
    (some(on_day), some(at_time), false) = (@day, @start, unicode.trim(@title).is_empty()) else {
      @problem = "A meeting needs a title, a date and a time."
      return
    }

    entered = Notice {
      title: unicode.trim(@title),
      day: on_day,
      start: at_time,
      place: unicode.trim(@place),
    }

    if id is some(known) {
      store.change(council => council.meetings.set_notice(known, entered))
    } else {
      added = store.change(council => council.meetings.add(entered))
      router.push("/meetings/{added}")
    }

    on.close()
  }

  action remove() {
    skip if running

    known = id else return
    if not await dialog.confirm(
      "Delete {notice.title}?",
      detail: deletion_text(known),
      accept: "Delete",
      is_destructive: true,
    ) {
      return
    }

    store.change(council => council.meetings.remove(known)) catch refusal {
      @problem = refusal.message
      return
    }

    router.replace("/")
  }

  <FormDialog
    title={if id is none { "New meeting" } else { "Meeting" }}
    saved={id.map(_ => notice)}
    problem={@problem}
    removal={if id is none { "" } else { "Delete meeting" }}
    on.save={save() catch refusal { @problem = refusal.message }}
    on.remove={remove()}
    on.close={on.close()}
  >
    <label>"Title" <input value={edit @title}/></label>
    <div class="pair">
      <label>"Date" <input type="date" value={edit @day}/></label>
      <label>"Time" <input type="time" value={edit @start}/></label>
    </div>
    <label>"Place" <input value={edit @place}/></label>
  </FormDialog>
}

fn deletion_text(id: MeetingId) -> Text {
  sent = store.council.meetings.all.get(id)?.letters_sent() else []
  if sent.is_empty() {
    return "Its agenda goes with it. No invitation has been marked as sent."
  }

  names = sent.map(letter => letter.name).join(", ")
  "Invitations have gone to {names}. The page won't withdraw those, so tell them yourself that the meeting is off."
}
