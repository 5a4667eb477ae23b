// The council, which is saved in the browser. Every change goes through here, and can be undone.
import json { Json }
import storage
import time { Date }
import extra/undo
import ./calendar
import ./damaged_save
import ./model/council { Council }
import ./model/example { example_council }
import ./model/meetings { MeetingId }
import ./model/roll_call { Answers }

data Saved { council: Council, is_example: Bool = false }
Saved is Json

pub const slot_key = "council"

var history = undo.History<Saved>.new(max_steps: 50)

// Undo would erase another tab's work, so that tab's changes clear the history.
live slot = storage.slot(
  slot_key,
  example_for(calendar.today),
  area: :unsent,
  shows_notice: false,
  on.outside_change: @history.clear(),
)

pub type TabState =
  // All that this tab shows is saved.
  | in_step
  // It has changes that it couldn't save, and each later change tries again.
  | unsaved
  // It has such changes, and another tab has saved since. It saves nothing, and can't undo or redo.
  | overtaken

pub live state: TabState = if @their_work is not none {
  :overtaken
} else if @has_failed and @slot.value != (@stored else example_for(calendar.today)) {
  :unsaved
} else {
  // A failed save loses nothing if it only went back to what's stored, as Undo may.
  :in_step
}

// After a failed save the slot keeps this tab's council and stops following the other tabs, so the
// store watches what's stored until a save succeeds. Either text is none if nothing was stored.
data FailedSave { stored_then: Text?, stored_now: Text? }

var failed_save: FailedSave? = none
live other_tabs = storage.watch(slot_key, on.outside_change: reconcile())
live stored = read(@failed_save?.stored_now)
live is_rewritten = @failed_save is some(failed) and failed.stored_now != failed.stored_then

// What another tab has saved since this one failed to.
live their_work: Saved? = if @is_rewritten and @stored != read(@failed_save?.stored_then) {
  @stored
} else {
  none
}

pub live council = @slot.value.council
pub live roll = @council.roll
pub live is_example = @slot.value.is_example
pub live has_saved_council = @slot.found is not none
pub live is_unreadable = @slot.is_unreadable
pub live has_failed = @slot.has_failed
pub live can_undo = @history.can_undo()
pub live can_redo = @history.can_redo()

// A change that fails is not saved, even in part.
pub fn change<R: Owned, E>(make_change: pure fn(edit Council) -> R fails E) -> R fails E {
  save(council => council.apply(make_change))
}

pub fn correct_attendance(id: MeetingId, answers: Answers) {
  day = calendar.device_date()
  save(council => council.meetings.correct(id, answers, day))
}

pub fn withdraw_record(id: MeetingId) { save(council => council.meetings.reopen(id)) }

fn save<R: Owned, E>(make_change: pure fn(edit Council) -> R fails E) -> R fails E {
  reconcile()
  if @state == :overtaken { return change_without_saving(make_change) }

  before = copy @slot.value

  // After a failed save, `slot.change` won't write if the stored text has changed at all, in case
  // that's another tab's work. Here it isn't, as the text was only damaged, removed or laid out
  // anew. `put` doesn't make that check, so saving the council as it is lets the change through.
  if @is_rewritten { put(before) }

  outcome = @slot.change(saved => make_change(edit saved.council))
  after_save()
  if @slot.value != before { @history.record(before) }
  outcome
}

// The slot keeps the change, and refuses to write it over the other tab's work.
fn change_without_saving<R: Owned, E>(make_change: pure fn(edit Council) -> R fails E) -> R
    fails E {
  outcome = @slot.change(saved => make_change(edit saved.council))
  if not @slot.has_failed {
    // The change took back this tab's earlier ones, so the slot can follow the others by itself.
    @failed_save = none
    @slot.read_again()
  } else if @their_work == @slot.value {
    follow_other_tabs()
  }

  outcome
}

// Undo then brings back another tab's work, if that's what was replaced.
pub fn replace_council(replacement: Council) {
  reconcile()
  @history.record(@their_work else @slot.value)
  put(Saved { council: replacement })
}

pub fn step_back() {
  reconcile()
  var saved = copy @slot.value
  if @history.undo(edit saved) { put(saved) }
}

pub fn step_forward() {
  reconcile()
  var saved = copy @slot.value
  if @history.redo(edit saved) { put(saved) }
}

// Saves the council that this tab shows, unless that's the untouched example or would erase another
// tab's work. Reconcile first.
pub fn save_again() {
  if @state != :overtaken and @slot.found is some(saved) { put(saved) }
}

// Takes in what other tabs have saved, even if this one hasn't been told yet. It may write, but
// only the council that's stored already.
pub fn reconcile() {
  @slot.read_again()
  if not @slot.has_failed { @failed_save = none }
  failed = @failed_save else return
  was_in_step = @state == :in_step
  note_failure(FailedSave { ..failed, stored_now: stored_text() })
  if @state == :overtaken {
    @history.clear()
    if was_in_step or @their_work == @slot.value { follow_other_tabs() }
  }
}

// This is for a tab with nothing to lose. Its slot only follows the others again once it has saved,
// so it saves their work back.
fn follow_other_tabs() {
  if @their_work is some(theirs) { put(theirs) }
}

// This saves over whatever is stored, so reconcile first.
fn put(saved: Saved) {
  @slot.set(saved)
  after_save()
}

fn after_save() {
  damaged_save.after_save()
  if @slot.has_failed {
    text = stored_text()
    note_failure(FailedSave { stored_then: text, stored_now: text })
  } else {
    @failed_save = none
  }
}

// Even assigning an equal record would have its texts read again, which is slow for a large
// council.
fn note_failure(failed: FailedSave) {
  if @failed_save != failed { @failed_save = failed }
}

// This is what's stored right now, which the slot may not have heard of yet.
pub fn stored_text() -> Text? { Storage.get(:unsent, slot_key) }

pub fn can_read(text: Str) -> Bool { read(text) is not none }

fn read(text: Str?) -> Saved? { json.try_decode<Saved>(try text) }

fn example_for(day: Date) -> Saved { Saved { council: example_council(day), is_example: true } }
