// An excused member who came after all, on each screen of a held meeting.
import test_tabs { BrowserTab, css }
import ../model/council { Council }
import ../model/fixtures {
  add_meeting, answers_of, fall_ill, id_of, involve, march, roll_of, todays_meeting, werk_nord,
}
import ../model/occasion { Absence }
import ../model/roll_call { Reply }
import ./steps { choose_item, figures, open_council, open_part, rows, substitutes, totals }

with test_tabs

fn open_held(
  take council: Council,
  replies: [(Str, Reply)],
  missed: [(Str, List<Size>)] = [],
) -> BrowserTab {
  answers = answers_of(council.roll, replies, missed)
  council.hold(todays_meeting, march(1), answers: answers)
  open_council(council)
}

fn plates(tab: BrowserTab) -> List<Text> { tab.texts(css(".plate")) }

fn signers(tab: BrowserTab) -> List<Text> {
  tab.texts(css("tbody tr:has(.signature) > :first-child"))
}

// The cells of the screen "Substitutes", other than the numbers of meetings.
fn stints(tab: BrowserTab) -> List<Text> {
  tab.click("Substitutes")
  tab.texts(css("tbody tr > :first-child, .stints span"))
}

test "a member who came after all counts for the items that they attended" {
  set_time_limit(2m)

  absent = ["Arne", "Axel", "Bert"].map(name => (name, Reply.did_not_come))
  tab = open_held(werk_nord(), absent + [("Anton", :came_after_all)], [("Anton", [3])])
  choose_item(tab, "3. Topic 3")
  expect tab.texts(css(".chair:has(.vacant) .plate"))
    == ["Axel Didn't come", "Anton Came after all Missed this item", "Bert Didn't come"]
  expect totals(tab) == ["3 of 5 present", "3 of 5 present", "2 of 5 present, no quorum"]
  expect rows(tab).has("Anton | Member, came after all | All but item 3")
  expect signers(tab) == ["Anna", "Anton", "Berta", "Bea"]
  tab.click("Deutsch")
  expect rows(tab).has("Anton | Mitglied, doch erschienen | Alle außer TOP 3")
}

test "a member who came after all counts toward the minimum, and changes no reason" {
  set_time_limit(2m)

  var council = werk_nord(is_invited: false)
  council.save_absence(Absence { ..council.absences[0], person: id_of(council.roll, "Anna") })
  has_come = each(false, true)
  anna = if has_come { Reply.came_after_all } else { Reply.excused }
  tab = open_held(council, [("Alma", :not_reached), ("Anna", anna)])
  for number in 1..=3 {
    choose_item(tab, "{number}. Topic {number}")
    expect figures(tab)
      == if has_come {
        "5 of 5 present, Quorum of 3 met, 2 women present, Minimum of 2 met"
      } else {
        "4 of 5 present, Quorum of 3 met, 1 woman present, Minimum of 2 not met"
      }
  }

  expect tab.count(css(".agenda .warning")) == if has_come { 0 } else { 3 }
  expect tab.texts(css(".skip"))
    == ["Passed over: Arne The seat is needed for the minimum of 2 for women"]
}

test "a member who came after all fills a seat that was empty" {
  set_time_limit(2m)

  var council = Council("Works", roll_of([(100, "Anna* Axel* Anton*")]))
  for name in ["Axel", "Anton"] { fall_ill(edit council, name, march(1)) }
  _ = add_meeting(edit council, march(1), [])
  tab = open_held(council, [("Axel", :came_after_all)])
  expect figures(tab) == "2 of 3 present, Quorum of 2 met"
  expect plates(tab) == ["Anna", "Axel Came after all", "Nobody for Anton"]
  open_part(tab, "Attendance")
  expect rows(tab)[1..]
    == ["Axel | Member, came after all | The whole meeting", "Anton | Member, excused | –"]
  expect not tab.has_text(css("body"), "Illness")
  tab.click("Deutsch")
  expect rows(tab)[1..] == [
    "Axel | Mitglied, doch erschienen | Die ganze Sitzung",
    "Anton | Mitglied, entschuldigt | –",
  ]
  expect not tab.has_text(css("body"), "Illness") and not tab.has_text(css("body"), "Krank")
  tab.click("Meetings")
  expect tab.texts(css(".about small, .about .badge")) == ["No substitutes"]
}

test "a substitute has the seat until the member comes, and the meeting counts it once" {
  set_time_limit(2m)

  tab = open_held(werk_nord(), [("Anton", :came_after_all)], [("Anton", [1]), ("Arne", [2, 3])])
  expect figures(tab).starts_with("5 of 5 present") and plates(tab)[2] == "Anton Came after all"
  choose_item(tab, "1. Topic 1")
  expect plates(tab)[2] == "Arne for Anton"
  choose_item(tab, "2. Topic 2")
  expect plates(tab)[2] == "Anton Came after all"
  expect totals(tab) == ["5 of 5 present", "5 of 5 present", "5 of 5 present"]
  expect signers(tab) == ["Anna", "Axel", "Anton", "Bert", "Berta", "Arne", "Bea"]
  expect stints(tab) == ["Arne", "for Anton in item 1", "Bea", "for Berta in item 2"]
}

test "a member who came after all doesn't count for an item that concerns them" {
  set_time_limit(2m)

  var council = werk_nord()
  involve(edit council, "Anton", 1)
  tab = open_held(council, [("Anton", :came_after_all), ("Arne", :did_not_come)])
  choose_item(tab, "1. Topic 1")
  expect substitutes(tab) == ["Arne for Anton Didn't come"]
  expect totals(tab) == ["4 of 5 present", "5 of 5 present", "5 of 5 present"]
  expect rows(tab).has("Anton | Member, came after all | All but item 1")
}
