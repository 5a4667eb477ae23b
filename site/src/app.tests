// Tests of the page as a whole.
import json
import test_tabs { css, open_tab }
import ./model/agenda { Item }
import ./model/council { Council, unsaved }
import ./model/fixtures { ill, march, notice_for, roll_of }
import ./ui/saves { as_save, store_text }
import ./ui/steps { figures, open_next_meeting, open_part, substitutes }

with test_tabs

test "the example in README.md runs as shown" {
  set_time_limit(2m)

  tab = open_next_meeting()
  tab.click("Excuse Murat Yilmaz")
  tab.click("Is absent that day…")
  tab.type("Why", "Illness")
  tab.click("Save")
  expect substitutes(tab)[0] == "Klaus Neumann for Murat Yilmaz"
  expect tab.texts(css(".call :is(h4, .skip, strong, p)"))[..6] == [
    "Murat Yilmaz",
    "Illness, Mar 11, 2027",
    "Passed over: Thomas Berger Had already moved up to the council",
    "Passed over: Daniel Okafor Training, Mar 9 to Mar 12, 2027",
    "Klaus Neumann",
    "Next in line on Gemeinsam stark.",
  ]

  open_part(tab, "Invitations")
  tab.click(css(".recipient strong", text: "Klaus Neumann"))
  tab.click("Copy")
  expect tab.copied() == """
    Invitation: Regular meeting, 11 March 2027

    Dear Klaus Neumann,

    You are invited to this works council meeting as a substitute member.

    When: 11 March 2027, 09:30
    Where: Room 2.14

    Agenda:
    1. Minutes of the last meeting
    2. New shift plan for the foundry
    3. Transfer of Piotr Nowak
    4. Regrading of Petra Lindner
    5. Preparing the works meeting

    If you can't attend, please tell me at once and say why, so that I can invite a substitute.

    Kind regards
    Works council of Hansa Pumpenwerke
    """
}

test "every screen fits a phone" {
  set_time_limit(2m)

  tab = open_next_meeting()
  tab.resize(360, 760)
  for part in ["Invitations", "Attendance", "Who sits"] {
    open_part(tab, part)
    expect not tab.overflows_horizontally(css("html"))
  }

  for screen in ["Meetings", "Absences", "Substitutes", "Lists", "Rules"] {
    tab.click(screen)
    expect not tab.overflows_horizontally(css("html"))
  }
}

test "clicking and typing at random breaks nothing" {
  set_time_limit(4m)

  addresses = ["/meetings/4", "/meetings/1", "/absences", "/lists", "/rules"]
  open_tab(each(addresses)).run_random_steps(40)
}

// Fifteen members meet weekly for four years, with two absences and a personal item each time.
fn whole_term() -> Council {
  lists = ["A", "B", "C"].map(list => {
    List
      .filled_by(15, place => if place < 5 { "{list}{place}*" } else { "{list}{place}" })
      .join(" ")
  })

  var council = Council("Large works", roll_of(lists.map(names => (Size(300), names[..]))))
  for week in 0..=200 {
    day = march(4).plus_days((week - 200) * 7) else panic("this is a recent date")
    for name in ["A{week % 5}", "B{week % 5}"] {
      absence = ill(council.roll, name, day)
      council.save_absence(absence)
    }

    id = council.meetings.add(notice_for(day))
    involved = council.roll.people[30].id
    council.meetings.save_item(id, Item { id: unsaved, title: "Transfer", involved: [involved] })
    for mailing in copy council.mailings(council.meetings.all[id]) {
      council.meetings.mark_sent(id, mailing)
    }

    if week < 200 { council.hold(id, day) }
  }

  council
}

test "a whole term's meetings fit in the browser's storage" {
  set_time_limit(4m)

  backup = json.encode(whole_term())
  expect backup.size < 2_500_000
  tab = open_tab("/rules")
  store_text(tab, as_save(backup))
  tab.click("Meetings")
  expect tab.count(css(".meeting")) == 201
  tab.click("See who sits, and why")
  tab.click("Excuse C3")
  tab.click("Is absent that day…")
  tab.click("Save")
  expect figures(tab) == "15 of 15 seats filled, Quorum of 8 met"
}
