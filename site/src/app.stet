// A roll that tells a German works council which substitutes to invite. The rules are in model/,
// the saved state is in store.stet, and the screens are in ui/.
import calls { CallError }
import widgets/dialog
import ./damaged_save
import ./model/council { Council }
import ./model/meetings { Meetings }
import ./store
import ./ui/absences
import ./ui/backup
import ./ui/layout { Layout }
import ./ui/lists
import ./ui/meeting
import ./ui/overview
import ./ui/rules_screen

// A real council's records are never thrown away without asking.
claim before store.replace_council(_) { backup.may_replace returned true }
claim before store.withdraw_record(_) { dialog.confirm returned true }

// Nor is a meeting, which has the only note of who was invited to it.
claim before Meetings.remove(_, _) { dialog.confirm returned true }

// Nor is a save that can't be read. It only makes room for the council once it's safe in a file.
claim before damaged_save.discard(_) { dialog.confirm returned true }

claim before damaged_save.clear_room() {
  dialog.confirm returned true or Storage.set_file returned true
}

// The only record that a meeting can get is its own plan.
claim never uses Meetings.hold except [Council.hold]

view NotFound(error: CallError) at else in Layout {
  <title>"Not found · Substitute Roll"</title>
  <div class="empty">
    <h1>{error.message}</h1>
    <a href="/">"Back to the meetings"</a>
  </div>
}
