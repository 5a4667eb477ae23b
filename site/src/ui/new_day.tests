// A tab that's left open past midnight.
import test_tabs { BrowserTab, wait }
import ../model/fixtures { add_meeting, march, todays_meeting, werk_nord }
import ./steps { answer, correct, corrections, open_council }

with test_tabs

const too_early = "A meeting can't be recorded before its day."

// Today's meeting has been held, and two more are planned. The page is loaded at 09:03.
fn open_until_just_before_midnight() -> BrowserTab {
  var council = werk_nord()
  council.hold(todays_meeting, march(1))
  for day in [2, 3] { _ = add_meeting(edit council, march(day), []) }
  tab = open_council(council)
  wait(3m)
  tab.reload()
  wait(14h + 56m)
  tab
}

fn begin_roll_call(tab: BrowserTab, day: Int) {
  tab.click("Meetings")
  tab.click("Regular meeting on Mar {day}, 2027")
  tab.click("Record as held")
}

test "a correction is dated by when it's saved" {
  set_time_limit(2m)

  tab = open_until_just_before_midnight()
  correct(tab, "Axel", "Didn't come")
  tab.click("Correct the attendance")
  answer(tab, "Axel", "Present")
  wait(3m)
  tab.click("Save")
  expect corrections(tab) == [
    "Mar 1, 2027", "Axel: from “Present” to “Didn't come”",
    "Mar 2, 2027", "Axel: from “Didn't come” to “Present”",
  ]
}

test "a meeting can be recorded just after its day has begun, and not before" {
  set_time_limit(2m)

  tab = open_until_just_before_midnight()
  wait(3m)
  begin_roll_call(tab, 2)
  expect not tab.is_visible(too_early)
  tab.click("Save")
  expect tab.is_visible("Withdraw the record")
  begin_roll_call(tab, 3)
  expect tab.is_visible(too_early) and not tab.is_visible("Roll call")
}
