// Drawn sessions in which the storage fills up and is freed. They judge the page only by what it
// shows and what the browser has stored.
import json
import random
import test_tabs { BrowserTab, css, open_tab }
import ../model/council { Council }
import ../model/fixtures { werk_nord }
import ./saves { restore_from, store_council, stored_council, warns_of_unsaved }
import ./steps { open_council }

with test_tabs

// The parts of a council that these sessions change.
data Version { name: Text, crosses_lists: Bool, minimum: Text }

fn shown(tab: BrowserTab) -> Version {
  Version {
    name: tab.value("Name of the workplace"),
    crosses_lists: tab.is_checked("Look on the other lists"),
    minimum: tab.value("Minimum of seats (0 for none)"),
  }
}

fn stored(tab: BrowserTab) -> Version {
  council = stored_council(tab)
  rules = council.roll.rules
  Version {
    name: council.name,
    crosses_lists: rules.minimum_crosses_lists,
    minimum: "{rules.minimum}",
  }
}

type Step = rename | switch_rule | undo | redo | restore | reload | fill_storage | free_storage

// The commoner steps are here several times, so that a tab is often left with unsaved changes.
const drawn_steps: List<Step> = Step.all + [:rename, :switch_rule, :undo, :fill_storage]

fn take_step(tab: BrowserTab, step: Step, name: Str) {
  match step {
    :rename => {
      tab.type("Name of the workplace", name)
      tab.press("enter")
    }
    :switch_rule => tab.click(
      if shown(tab).crosses_lists { "Stay on the list" } else { "Look on the other lists" }
    )
    :undo => if not tab.is_disabled("Undo") { tab.click("Undo") }
    :redo => if not tab.is_disabled("Redo") { tab.click("Redo") }
    :restore => {
      restore_from(tab, json.encode(Council(name, werk_nord().roll)))
      tab.click("Replace")
    }
    :reload => tab.reload()
    :fill_storage => tab.set_storage_full(true)
    :free_storage => tab.set_storage_full(false)
  }

  while tab.count(css("button", text: "Dismiss")) > 0 { tab.click("Dismiss") }
}

test "a tab warns just while what it shows isn't saved" {
  set_time_limit(4m)

  var rng = random.new(each(0..8))
  tab = open_council(werk_nord())
  tab.click("Rules")
  for number in 0..25 {
    take_step(tab, drawn_steps[rng.below(drawn_steps.size)], "Works {number}")
    expect warns_of_unsaved(tab) == (shown(tab) != stored(tab))
  }
}

test "of two tabs, neither erases a version that it hasn't shown without asking" {
  set_time_limit(4m)

  var rng = random.new(each(0..12))
  tabs = [open_council(werk_nord()), open_tab("/rules")]
  tabs[0].click("Rules")

  // The stored version that each tab last showed, or was told to replace.
  var known = [stored(tabs[0]), stored(tabs[0])]
  for number in 0..40 {
    (at, step) = (rng.below(2), drawn_steps[rng.below(drawn_steps.size)])
    before = stored(tabs[at])
    take_step(tabs[at], step, "Works {number}")
    if step == :restore { known[at] = before }
    after = stored(tabs[at])
    expect after == before or known[at] == before
    for other, tab in tabs {
      is_saved = shown(tab) == after
      if is_saved { known[other] = after }
      expect warns_of_unsaved(tab) == not is_saved
      expect tab.has_text(css("main"), "Another tab has saved") == (known[other] != after)
    }
  }
}

// A tab that's frozen isn't told of another's save.
test "no step erases a save that the tab hasn't heard of" {
  set_time_limit(4m)

  tab = open_council(werk_nord())
  tab.click("Rules")
  for name in ["First", "Second"] { take_step(tab, :rename, name) }
  tab.set_storage_full(each(false, true))
  take_step(tab, :undo, "")
  tab.set_storage_full(false)

  var theirs = stored_council(tab)
  theirs.roll.rules.minimum = 1
  store_council(tab, theirs, is_heard: false)
  for step in [each(Step.rename, Step.switch_rule, Step.undo, Step.redo), Step.undo] {
    take_step(tab, step, "Third")
    expect stored(tab).minimum == "1"
    expect warns_of_unsaved(tab) == (shown(tab) != stored(tab))
  }
}
