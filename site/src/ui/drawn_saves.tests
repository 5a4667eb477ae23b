// Drawn sessions in which the storage fills up and is freed. They judge the page only by what it
// shows and what the browser has stored.
import json
import random
import test_tabs { BrowserTab, css }
import ../model/council { Council }
import ../model/fixtures { werk_nord }
import ./steps { open_council, restore_from, warns_of_unsaved }

with test_tabs

// The parts of a council that these sessions change.
data Version { name: Text, crosses_lists: Bool }

fn shown(tab: BrowserTab) -> Version {
  Version {
    name: tab.value("Name of the workplace"),
    crosses_lists: tab.is_checked("Look on the other lists"),
  }
}

fn stored(tab: BrowserTab) -> Version {
  council = json.parse(tab.stored(:unsent, "council") else "").at("council").decode<Council>()
  Version { name: council.name, crosses_lists: council.roll.rules.minimum_crosses_lists }
}

type Step = rename | switch_rule | undo | redo | restore | reload | fill_storage | free_storage

// The commoner steps are here several times, so that a tab is often left with unsaved changes.
const drawn_steps: List<Step> = Step.all + [:rename, :switch_rule, :undo, :fill_storage]

fn take_step(tab: BrowserTab, step: Step, name: Str) {
  match step {
    :rename => {
      tab.type("Name of the workplace", name)
      tab.press("enter")
    }
    :switch_rule => tab.click(
      if shown(tab).crosses_lists { "Stay on the list" } else { "Look on the other lists" }
    )
    :undo => if not tab.is_disabled("Undo") { tab.click("Undo") }
    :redo => if not tab.is_disabled("Redo") { tab.click("Redo") }
    :restore => {
      restore_from(tab, json.encode(Council(name, werk_nord().roll)))
      tab.click("Replace")
    }
    :reload => tab.reload()
    :fill_storage => tab.set_storage_full(true)
    :free_storage => tab.set_storage_full(false)
  }

  while tab.count(css("button", text: "Dismiss")) > 0 { tab.click("Dismiss") }
}

test "a tab warns just while what it shows isn't saved" {
  set_time_limit(4m)

  var rng = random.new(each(0..8))
  tab = open_council(werk_nord())
  tab.click("Rules")
  for number in 0..25 {
    take_step(tab, drawn_steps[rng.below(drawn_steps.size)], "Works {number}")
    expect warns_of_unsaved(tab) == (shown(tab) != stored(tab))
  }
}
