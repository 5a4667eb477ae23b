// The council, which is saved in the browser. Every change goes through here, and can be undone.
import json { Json }
import locale
import storage
import time { Date }
import extra/undo
import ./damaged_save
import ./model/council { Council }
import ./model/example { example_council }
import ./model/meetings { MeetingId }
import ./model/roll_call { Answers }

data Saved { council: Council, is_example: Bool = false }
Saved is Json

pub const slot_key = "council"

pub var today = local_day()

var history = undo.History<Saved>.new(max_steps: 50)

// Undo would erase another tab's work, so that tab's changes clear the history.
live slot =
  storage.slot(slot_key, example_for(@today), area: :unsent, shows_notice: false, on.outside_change: @history.clear())

// What the storage has instead, while the slot's latest save has failed.
var stored_text: Text? = none
live stored = if @stored_text is some(text) { json.try_decode<Saved>(text) } else { none }

// A failed save loses nothing if it only went back to what's stored, as Undo may.
pub live has_unsaved_change =
  @slot.has_failed and @slot.value != (@stored else example_for(@today))

pub live council = @slot.value.council
pub live roll = @council.roll
pub live is_example = @slot.value.is_example
pub live has_saved_council = @slot.found is not none
pub live is_unreadable = @slot.is_unreadable
pub live has_failed = @slot.has_failed
pub live can_undo = @history.can_undo()
pub live can_redo = @history.can_redo()

// A tab may be left open overnight.
task follow_the_date {
  loop {
    await sleep(5m)
    if local_day() != @today { @today = local_day() }
  }
}

// A change that fails is not saved, even in part.
pub fn change<R: Owned, E>(make_change: pure fn(edit Council) -> R fails E) -> R fails E {
  save(council => council.apply(make_change))
}

pub fn correct_attendance(id: MeetingId, answers: Answers) {
  day = @today
  save(council => council.meetings.correct(id, answers, day))
}

pub fn withdraw_record(id: MeetingId) { save(council => council.meetings.reopen(id)) }

fn save<R: Owned, E>(make_change: pure fn(edit Council) -> R fails E) -> R fails E {
  before = copy @slot.value
  outcome = @slot.change(saved => make_change(edit saved.council))
  after_save()
  if @slot.value != before { @history.record(before) }
  outcome
}

pub fn replace_council(replacement: Council) {
  @history.record(@slot.value)
  put(Saved { council: replacement })
}

pub fn step_back() {
  var saved = copy @slot.value
  if @history.undo(edit saved) { put(saved) }
}

pub fn step_forward() {
  var saved = copy @slot.value
  if @history.redo(edit saved) { put(saved) }
}

fn put(saved: Saved) {
  @slot.set(saved)
  after_save()
}

fn after_save() {
  damaged_save.after_save()
  @stored_text = if @slot.has_failed { Storage.get(:unsent, slot_key) } else { none }
}

// This doesn't go by `is_unreadable`, since the slot may not yet have heard of another tab's save.
pub fn unreadable_text() -> Text? {
  text = try Storage.get(:unsent, slot_key)
  if json.try_decode<Saved>(text) is none { text } else { none }
}

// Afterward it saves any council that only this tab has. That's so if there was no room to save it,
// or if the tab was open when the save was damaged.
pub fn remove_unreadable() {
  (shown, is_damaged) = (copy @slot.found, unreadable_text() is not none)
  if is_damaged { _ = Storage.set(:unsent, slot_key, none) }
  if shown is some(saved) and (is_damaged or @slot.has_failed) { put(saved) }
}

fn local_day() -> Date { locale.local_date(Clock.now()) else time.date(Clock.now()) }

fn example_for(day: Date) -> Saved { Saved { council: example_council(day), is_example: true } }
