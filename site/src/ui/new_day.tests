// A tab that's left open past midnight.
import json
import test_tabs { BrowserTab, css, open_blank_tab, wait }
import ../model/council { Council }
import ../model/fixtures { add_meeting, march, todays_meeting, werk_nord }
import ./saves { store_council }
import ./steps { answer, correct, corrections, open_council }

with test_tabs

const too_early = "A meeting can't be recorded before its day."

// Today's meeting has been held, and two more are planned.
fn three_days() -> Council {
  var council = werk_nord()
  council.hold(todays_meeting, march(1))
  for day in [2, 3] { _ = add_meeting(edit council, march(day), []) }
  council
}

// The page is loaded at 09:03.
fn open_until_just_before_midnight() -> BrowserTab {
  tab = open_council(three_days())
  wait(3m)
  tab.reload()
  wait(14h + 56m)
  tab
}

fn begin_roll_call(tab: BrowserTab, day: Int) {
  tab.click("Meetings")
  tab.click("Regular meeting on Mar {day}, 2027")
  tab.click("Record as held")
}

test "a correction is dated by when it's saved" {
  set_time_limit(2m)

  tab = open_until_just_before_midnight()
  correct(tab, "Axel", "Didn't come")
  tab.click("Correct the attendance")
  answer(tab, "Axel", "Present")
  wait(3m)
  tab.click("Save")
  expect corrections(tab) == [
    "Mar 1, 2027", "Axel: from “Present” to “Didn't come”",
    "Mar 2, 2027", "Axel: from “Didn't come” to “Present”",
  ]
}

test "a meeting can be recorded just after its day has begun, and not before" {
  set_time_limit(2m)

  tab = open_until_just_before_midnight()
  wait(3m)
  begin_roll_call(tab, 2)
  expect not tab.is_visible(too_early)
  tab.click("Save")
  expect tab.is_visible("Withdraw the record")
  begin_roll_call(tab, 3)
  expect tab.is_visible(too_early) and not tab.is_visible("Roll call")
}

// Each press that takes a date from the clock, and how that shows when it's March 2.
table Press  | address: Str  | expected: Str {
  correction | "/meetings/1" | "Mar 2, 2027"
  record     | "/meetings/5" | "Withdraw the record"
  absence    | "/absences"   | "2027-03-02"
  departure  | "/lists"      | "2027-03-02"
  meeting    | "/"           | "2027-03-09"
  backup     | "/rules"      | "substitute-roll-2027-03-02.json"
}

fn Press.outcome(self, tab: BrowserTab) -> Text {
  match self {
    :correction => {
      correct(tab, "Axel", "Didn't come")
      corrections(tab)[0]
    }
    :record => {
      tab.click("Record as held")
      tab.click("Save")
      tab.texts(css("main > header button"))[0]
    }
    :absence => {
      tab.click("Add an absence")
      tab.value("First day")
    }
    :departure => {
      tab.click("Edit Axel")
      tab.type("Leaving", "Resigned")
      tab.value("Last day")
    }
    :meeting => {
      tab.click("Plan a meeting")
      tab.value("Date")
    }
    :backup => {
      tab.click("Download a backup")
      tab.downloads()[0].name
    }
  }
}

test "every press goes by the device's date, from the first second of its day" {
  set_time_limit(4m)

  press = each(Press.all)
  (zone, to_midnight) = each(("Asia/Tokyo", 6h), ("America/Los_Angeles", 23h))
  tab = open_blank_tab()
  tab.set_time_zone(zone)
  tab.visit(press.address)
  store_council(tab, three_days())

  // It's loaded at an odd time, so that no timer happens to come round at midnight.
  wait(37s)
  tab.reload()
  wait(to_midnight - 36s)
  expect press.outcome(tab) == press.expected
}
