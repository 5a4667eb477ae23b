// What becomes of a save that can't be read.
import random
import test_tabs { BrowserTab, css, open_tab }
import ./steps { restore_from }

with test_tabs

const cut_off = `{"council":{"name":"Werk Nord","roll":`
const good_backup: Str = embed "held_backup.json"

fn open_damaged(text: Str) -> BrowserTab {
  tab = open_tab("/rules")
  tab.store(:unsent, "council", text)
  tab.reload()
  tab
}

fn warns(tab: BrowserTab) -> Bool { tab.has_text(css("main"), "can't be read") }

fn download(tab: BrowserTab, button: Str) -> Text {
  tab.click(button)
  file = tab.downloads().last() else panic("nothing was downloaded")
  file.text()
}

fn damaged_text(tab: BrowserTab) -> Text { download(tab, "Download the damaged save") }

fn discard(tab: BrowserTab, answer: Str) {
  tab.click("Discard it")
  tab.click(answer)
}

test "a damaged save outlasts a change, a backup and a reload, and goes after a yes" {
  tab = open_damaged(cut_off)
  tab.click("Stay on the list")
  expect warns(tab)
  restore_from(tab, good_backup)
  tab.click("Replace")
  tab.reload()
  expect tab.value("Name of the workplace") == "Works"
  expect warns(tab) and damaged_text(tab) == cut_off
  restored = download(tab, "Download a backup")

  discard(tab, "Cancel")
  expect warns(tab) and damaged_text(tab) == cut_off
  discard(tab, "Discard")
  expect not warns(tab)
  tab.reload()
  expect not warns(tab) and download(tab, "Download a backup") == restored
  expect tab.stored_keys(:unsent) == ["council"]
}

type Step = change | undo | redo | restore | start_anew | reload | damage | decline | agree

// Few texts, so that the same one is often damaged twice.
const damaged_texts: List<Text> = [cut_off, "", "\u{feff}Müller\r\n ", `{"council":null}`]

fn take_step(tab: BrowserTab, step: Step, name: Str) {
  match step {
    :change => {
      tab.type("Name of the workplace", name)
      tab.press("enter")
    }
    :undo => if not tab.is_disabled("Undo") { tab.click("Undo") }
    :redo => if not tab.is_disabled("Redo") { tab.click("Redo") }
    :restore => restore_from(tab, good_backup)
    :start_anew => {
      tab.click("Start a new council")
      tab.type("Workplace", name)
      tab.type("Number of seats", "3")
      tab.click("Save")
    }
    :reload => tab.reload()
    :damage => tab.store(:unsent, "council", name)
    :decline => if warns(tab) { discard(tab, "Cancel") }
    :agree => if warns(tab) { discard(tab, "Discard") }
  }

  if tab.is_visible("Replace") { tab.click("Replace") }
  tab.click("Rules")
}

test "whatever two tabs do, each offers the newest damaged save until it's discarded" {
  set_time_limit(2m)

  var rng = random.new(each(0..8)), kept: Text? = cut_off
  tabs = [open_damaged(cut_off), open_tab("/rules")]
  for number in 0..25 {
    (tab, step) = (tabs[rng.below(2)], Step.all[rng.below(Step.all.size)])
    text = if step == :damage { damaged_texts[rng.below(4)] } else { "Works {number}" }
    shown = download(tab, "Download a backup")
    take_step(tab, step, text)
    if step == :damage { kept = text }
    if step == :agree { kept = none }
    if step is :decline | :agree { expect download(tab, "Download a backup") == shown }
    for other in tabs {
      expect warns(other) == (kept is not none)
      if kept is some(expected) { expect damaged_text(other) == expected }
    }
  }
}
