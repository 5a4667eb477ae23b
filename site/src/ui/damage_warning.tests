// What becomes of a save that can't be read.
import test_tabs { BrowserTab, css, open_tab }
import ./steps { restore_from }

with test_tabs

const cut_off = `{"council":{"name":"Werk Nord","roll":`
const good_backup: Str = embed "held_backup.json"

fn open_damaged(text: Str) -> BrowserTab {
  tab = open_tab("/rules")
  tab.store(:unsent, "council", text)
  tab.reload()
  tab
}

fn warns(tab: BrowserTab) -> Bool { tab.has_text(css("main"), "can't be read") }

fn download(tab: BrowserTab, button: Str) -> Text {
  tab.click(button)
  file = tab.downloads().last() else panic("nothing was downloaded")
  file.text()
}

fn damaged_text(tab: BrowserTab) -> Text { download(tab, "Download the damaged save") }

fn discard(tab: BrowserTab, answer: Str) {
  tab.click("Discard it")
  tab.click(answer)
}

test "a damaged save outlasts a change, a backup and a reload, and goes after a yes" {
  tab = open_damaged(cut_off)
  tab.click("Stay on the list")
  expect warns(tab)
  restore_from(tab, good_backup)
  tab.click("Replace")
  tab.reload()
  expect tab.value("Name of the workplace") == "Works"
  expect warns(tab) and damaged_text(tab) == cut_off
  restored = download(tab, "Download a backup")

  discard(tab, "Cancel")
  expect warns(tab) and damaged_text(tab) == cut_off
  discard(tab, "Discard")
  expect not warns(tab)
  tab.reload()
  expect not warns(tab) and download(tab, "Download a backup") == restored
  expect tab.stored_keys(:unsent) == ["council"]
}
