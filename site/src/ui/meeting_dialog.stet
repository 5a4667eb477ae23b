// The form for a meeting's title, time and place.
import router
import time { Date, TimeOfDay }
import unicode
import ../model/agenda { Notice }
import ../model/meetings { MeetingId }
import ../store
import ./form_dialog { FormDialog }

// `id` is none for a new meeting.
pub view MeetingDialog(id: MeetingId?, notice: Notice, on.close) {
  var title = notice.title
  var day: Date? = notice.day
  var start: TimeOfDay? = notice.start
  var place = notice.place
  var problem = ""

  fn save() {
    (some(on_day), some(at_time), false) = (@day, @start, unicode.trim(@title).is_empty()) else {
      @problem = "A meeting needs a title, a date and a time."
      return
    }

    entered = Notice {
      title: unicode.trim(@title),
      day: on_day,
      start: at_time,
      place: unicode.trim(@place),
    }

    if id is some(known) {
      store.change(council => council.meetings.set_notice(known, entered))
    } else {
      added = store.change(council => council.meetings.add(entered))
      router.push("/meetings/{added}")
    }

    on.close()
  }

  fn remove() {
    known = id else return
    store.change(council => council.meetings.remove(known))
    router.replace("/")
  }

  <FormDialog
    title={if id is none { "New meeting" } else { "Meeting" }}
    problem={@problem}
    removal={if id is none { "" } else { "Delete meeting" }}
    on.save={save() catch refusal { @problem = refusal.message }}
    on.remove={remove() catch refusal { @problem = refusal.message }}
    on.close={on.close()}
  >
    <label>"Title" <input value={edit @title}/></label>
    <div class="pair">
      <label>"Date" <input type="date" value={edit @day}/></label>
      <label>"Time" <input type="time" value={edit @start}/></label>
    </div>
    <label>"Place" <input value={edit @place}/></label>
  </FormDialog>
}
