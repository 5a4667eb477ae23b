// What the page tests put into the browser's storage and read out of it, and what they do with
// backups.
import json
import test_tabs { BrowserTab, becomes_true, css, open_tab }
import ../model/council { Council }

// A backup is just a council, and a save has that in a field.
pub fn as_save(backup: Str) -> Text { `{"council":` + backup + "}" }

// The page takes this for another tab's write.
pub fn store_text(tab: BrowserTab, text: Str?, is_heard: Bool = true) {
  tab.store(:unsent, "council", text, is_heard: is_heard)
}

pub fn store_council(tab: BrowserTab, council: Council, is_heard: Bool = true) {
  store_text(tab, as_save(json.encode(council)), is_heard: is_heard)
}

pub fn stored_text(tab: BrowserTab) -> Text? { tab.stored(:unsent, "council") }

pub fn stored_council(tab: BrowserTab) -> Council {
  json.parse(stored_text(tab) else "").at("council").decode<Council>()
}

pub fn warns_of_unsaved(tab: BrowserTab) -> Bool {
  tab.has_text(css("body"), "Your changes couldn't be saved")
}

// After ten downloads in quick succession, the next one has to wait.
pub fn download(tab: BrowserTab, button: Str) -> Text {
  earlier = tab.downloads().size
  tab.click(button)
  expect becomes_true(2s, () => tab.downloads().size > earlier)
  tab.downloads()[earlier].text()
}

// A page that has just loaded declines a question that no press led to, so this presses the button.
pub fn restore_from(tab: BrowserTab, bytes: [u8]) {
  tab.click("Restore a backup")
  tab.add_file("backup.json", "application/json", bytes)
  tab.type(css("input[type=file]"), "backup.json")
}

pub fn backup_of(tab: BrowserTab) -> Text {
  tab.click("Rules")
  download(tab, "Download a backup")
}

// This browser has a storage of its own, which starts empty.
pub fn open_other_browser() -> BrowserTab { open_tab("/rules", browser: "office") }

// Restores Werk Nord from one browser's backup in another, and opens today's meeting there.
pub fn carry_backup(tab: BrowserTab, elsewhere: BrowserTab) {
  restore_from(elsewhere, backup_of(tab))
  expect becomes_true(5s, () => elsewhere.is_visible("Restored Werk Nord."))
  elsewhere.visit("/meetings/1")
}
