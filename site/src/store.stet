// The council, which is saved in the browser. Every change goes through here, and can be undone.
import json { Json }
import storage
import time { Date }
import extra/undo
import ./calendar
import ./damaged_save
import ./model/council { Council }
import ./model/example { example_council }
import ./model/meetings { MeetingId }
import ./model/roll_call { Answers }

data Saved { council: Council, is_example: Bool = false }
Saved is Json

pub const slot_key = "council"

var history = undo.History<Saved>.new(max_steps: 50)

// Undo would erase another tab's work, so that tab's changes clear the history.
live slot = storage.slot(
  slot_key,
  example_for(calendar.today),
  area: :unsent,
  shows_notice: false,
  on.outside_change: @history.clear(),
)

// Once a save has failed, the slot keeps this tab's council and stops following the other tabs. For
// that time, these have what's stored now, and what was when this tab last tried to save.
var stored_text: Text? = none
var known_text: Text? = none
live stored = read(@stored_text)
live other_tabs = storage.watch(slot_key, on.outside_change: catch_up())

// A failed save loses nothing if it only went back to what's stored, as Undo may.
pub live has_unsaved_change =
  @slot.has_failed and @slot.value != (@stored else example_for(calendar.today))

// Whether another tab has saved since this one failed to. This one then has nothing to undo or
// redo, and the slot keeps its changes without saving them.
pub live is_overtaken =
  @stored is not none and @stored_text != @known_text and @stored != read(@known_text)

pub live council = @slot.value.council
pub live roll = @council.roll
pub live is_example = @slot.value.is_example
pub live has_saved_council = @slot.found is not none
pub live is_unreadable = @slot.is_unreadable
pub live has_failed = @slot.has_failed
pub live can_undo = @history.can_undo()
pub live can_redo = @history.can_redo()

// A change that fails is not saved, even in part.
pub fn change<R: Owned, E>(make_change: pure fn(edit Council) -> R fails E) -> R fails E {
  save(council => council.apply(make_change))
}

pub fn correct_attendance(id: MeetingId, answers: Answers) {
  day = calendar.device_date()
  save(council => council.meetings.correct(id, answers, day))
}

pub fn withdraw_record(id: MeetingId) { save(council => council.meetings.reopen(id)) }

fn save<R: Owned, E>(make_change: pure fn(edit Council) -> R fails E) -> R fails E {
  catch_up()
  (before, was_overtaken) = (copy @slot.value, @is_overtaken)

  // The slot would take a save that has been damaged, removed or rewritten for another tab's work.
  if not was_overtaken and @stored_text != @known_text { put(before) }

  outcome = @slot.change(saved => make_change(edit saved.council))
  if was_overtaken {
    catch_up()
  } else {
    after_save()
    if @slot.value != before { @history.record(before) }
  }

  outcome
}

// Undo then brings back another tab's work, if that's what was replaced.
pub fn replace_council(replacement: Council) {
  catch_up()
  @history.record(if @is_overtaken and @stored is some(theirs) { theirs } else { @slot.value })
  put(Saved { council: replacement })
}

pub fn step_back() {
  catch_up()
  var saved = copy @slot.value
  if @history.undo(edit saved) { put(saved) }
}

pub fn step_forward() {
  catch_up()
  var saved = copy @slot.value
  if @history.redo(edit saved) { put(saved) }
}

// Takes in what other tabs have saved, even if this one hasn't been told yet.
pub fn catch_up() {
  @slot.read_again()
  if not @slot.has_failed { return note_storage() }

  had_unsaved_change = @has_unsaved_change
  @stored_text = Storage.get(:unsent, slot_key)
  if @is_overtaken and @stored is some(theirs) {
    @history.clear()

    // With nothing to lose, this tab follows the others again.
    if not had_unsaved_change or theirs == @slot.value { put(theirs) }
  }
}

// This saves over whatever is stored, so catch up first.
fn put(saved: Saved) {
  @slot.set(saved)
  after_save()
}

fn after_save() {
  damaged_save.after_save()
  note_storage()
}

fn note_storage() {
  @known_text = if @slot.has_failed { Storage.get(:unsent, slot_key) } else { none }
  @stored_text = @known_text
}

// This doesn't go by `is_unreadable`, since the slot may not yet have heard of another tab's save.
pub fn unreadable_text() -> Text? {
  text = try Storage.get(:unsent, slot_key)
  if read(text) is none { text } else { none }
}

// Afterward it saves any council that only this tab has. That's so if there was no room to save it,
// or if the tab was open when the save was damaged.
pub fn remove_unreadable() {
  catch_up()
  (shown, is_damaged) = (copy @slot.found, unreadable_text() is not none)
  if is_damaged { _ = Storage.set(:unsent, slot_key, none) }
  if shown is some(saved) and (is_damaged or @slot.has_failed) and not @is_overtaken { put(saved) }
}

fn read(text: Str?) -> Saved? { json.try_decode<Saved>(try text) }

fn example_for(day: Date) -> Saved { Saved { council: example_council(day), is_example: true } }
