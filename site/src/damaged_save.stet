// The text of a save that can't be read, which is kept until the secretary discards it. It stays
// where it is until the next change is saved, and then the store's slot copies it to another key.
import storage
import ./store

// If this key is taken, the slot adds ".2" to it, and so on.
const first_copy = "{store.slot_key}.unread"

var has_copy = not copy_keys().is_empty()

live other_tabs = storage.watch(first_copy, on.outside_change: look_again())

pub live exists = store.is_unreadable or @has_copy

// Of several, it's the newest.
pub fn text() -> Text? { store.unreadable_text() else Storage.get(:unsent, try copy_keys().last()) }

// `agreed` is the text that the secretary was asked about. One that has come since then stays.
pub fn discard(agreed: Str) {
  if text() != agreed { return }
  for key in copy_keys() { _ = Storage.set(:unsent, key, none) }
  store.remove_unreadable()
  look_again()
}

// The slot doesn't copy a text that it has copied before, which would then pass for an older one.
// So only the newest copy is kept.
pub fn after_save() {
  keys = copy_keys()
  if keys.size > 1
      and Storage.get(:unsent, keys[keys.size - 1]) is some(newest)
      and Storage.set(:unsent, first_copy, newest) {
    for key in keys.filter(it => it != first_copy) { _ = Storage.set(:unsent, key, none) }
  }

  look_again()
}

fn look_again() { @has_copy = not copy_keys().is_empty() }

// The oldest comes first.
fn copy_keys() -> List<Text> {
  Storage.keys(:unsent).filter(key => key.starts_with(first_copy)).sorted_by(key => key.size)
}
