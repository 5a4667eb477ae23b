// A roll that tells a German works council which substitutes to invite. The rules are in model/,
// the saved state is in store.stet, and the screens are in ui/.
import calls { CallError }
import extra/undo
import widgets/dialog
import ./damaged_save
import ./model/council { Council }
import ./model/meetings { Meetings }
import ./store
import ./ui/absences
import ./ui/backup
import ./ui/language
import ./ui/layout { Layout }
import ./ui/lists
import ./ui/meeting
import ./ui/overview
import ./ui/rules_screen
import ./ui/substitutes

// A real council's records are never thrown away without asking.
claim before store.replace_council(_) { backup.may_replace returned true }
claim before store.withdraw_record(_) { dialog.confirm returned true }

// Nor is a meeting, which has the only note of who was invited to it.
claim before Meetings.remove(_, _) { dialog.confirm returned true }

// Nor is a save that can't be read. It only makes room for the council once it's safe in a file.
claim before damaged_save.discard(_) { dialog.confirm returned true }

claim before damaged_save.clear_room() {
  dialog.confirm returned true or damaged_save.write_file returned true
}

// These are the only ways to write what's saved, so new code has to use one of them. Nothing that
// takes a new council from its caller, such as `store.save`, belongs here unless it has a claim of
// its own.
claim never uses Storage.set except [
  // This is proved to keep the held meetings.
  store.change,
  // This only adds a correction to a held meeting.
  store.correct_attendance,
  // These ask first, by the claims above.
  store.withdraw_record,
  store.replace_council,
  // Undo and Redo only put back an earlier council.
  store.step_back,
  store.step_forward,
  // These may save the council again, but never change it.
  store.reconcile,
  damaged_save.clear_room,
  // These don't write the council at all.
  damaged_save.write_file,
  language.choose,
]

// Nor can other code give Undo or Redo a council to put back.
claim never uses undo.History.record except [
  store.change,
  store.correct_attendance,
  store.withdraw_record,
  store.replace_council,
]

claim never uses undo.History.undo except [store.step_back]
claim never uses undo.History.redo except [store.step_forward]
claim never uses undo.History.change

// The only record that a meeting can get is its own plan.
claim never uses Meetings.hold except [Council.hold]

view NotFound(error: CallError) at else in Layout {
  <title>"Not found · Substitute Roll"</title>
  <div class="empty">
    <h1>{error.message}</h1>
    <a href="/">"Back to the meetings"</a>
  </div>
}
