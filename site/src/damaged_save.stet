// The text of a save that can't be read, which is kept until the secretary discards it. It stays
// where it is until the next change is saved, and then the store's slot copies it to another key.
// If that leaves no room for the council, it moves on to a file, for which a browser has far more.
import browser
import json
import storage
import ./store

// If this key is taken, the slot adds ".2" to it, and so on.
const first_copy = "{store.slot_key}.unread"

const file_key = "{first_copy}.file"

var has_copy = not copy_keys().is_empty()
var in_file: Text? = none

live other_tabs = storage.watch(first_copy, on.outside_change: read_again())

pub live exists = store.is_unreadable or @has_copy or @in_file is not none

task read_at_start { read_again() }

task make_room {
  run while store.has_failed

  kept = beside_council() else return
  if await write_file(kept) and beside_council() == kept { clear_room() }
}

// Of several, it's the newest.
pub fn text() -> Text? {
  if beside_council() is some(kept) { kept } else { @in_file }
}

// `agreed` is the text that the secretary was asked about. One that has come since then stays.
pub fn discard(agreed: Str) {
  if text() != agreed { return }
  clear_room()
  _ = await write_file(none)
}

// The slot doesn't copy a text that it has copied before, which would then pass for an older one.
// So only the newest copy is kept.
pub fn after_save() {
  keys = copy_keys()
  if keys.size > 1
      and Storage.get(:unsent, keys[keys.size - 1]) is some(newest)
      and Storage.set(:unsent, first_copy, newest) {
    for key in keys.filter(it => it != first_copy) { _ = Storage.set(:unsent, key, none) }
  }

  @has_copy = not copy_keys().is_empty()
}

action read_again() {
  restart if running

  @has_copy = not copy_keys().is_empty()
  match await Storage.get_file(file_key) {
    :found(file) => if await Files.read_text(file) is some(json_text) {
      @in_file = json.try_decode<Text>(json_text)
    }
    :missing => @in_file = none
    :failed(_) => {}
  }
}

// The text is written as JSON, since reading a file would drop a byte-order mark.
fn write_file(kept: Text?) -> Bool {
  file = kept.map(it => File([json.encode(it)], "damaged.json"))
  is_written = await Storage.set_file(file_key, file)
  if is_written { @in_file = kept }
  is_written
}

// The newest text among those that take up the council's room.
fn beside_council() -> Text? {
  in_councils_place() else Storage.get(:unsent, try copy_keys().last())
}

fn in_councils_place() -> Text? {
  text = try store.stored_text()
  if store.can_read(text) { none } else { text }
}

fn clear_room() {
  for key in copy_keys() { _ = Storage.set(:unsent, key, none) }
  @has_copy = false
  store.reconcile()
  is_damaged = in_councils_place() is not none
  if is_damaged { _ = Storage.set(:unsent, store.slot_key, none) }

  // Only this tab has the council if it was open when the save was damaged, or had no room to save.
  if is_damaged or store.has_failed { store.save_again() }
}

// The oldest comes first.
fn copy_keys() -> List<Text> {
  Storage.keys(:unsent).filter(key => key.starts_with(first_copy)).sorted_by(key => key.size)
}
