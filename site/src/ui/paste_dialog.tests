import test_tabs { css, open_tab }
import ./steps { figures, start_council, substitutes }

with test_tabs

test "a council that was elected by personal votes is set up, and calls by those votes" {
  tab = start_council(3)
  tab.click("Add a list")
  tab.type("Name", "Alle")
  tab.type("Votes for the list", "40")
  tab.click("Save")
  tab.click("Paste several into Alle")
  tab.type(
    "Candidates, in order",
    "Ida, w, 9\nUta, w, 31, elected\nOle, m, 12\nKim, d, 20, elected\nJan, m, 25, elected",
  )
  tab.click("Save")
  tab.click("Sort by votes")
  expect tab.texts(css(".candidate strong")) == ["Uta", "Jan", "Kim", "Ole", "Ida"]
  expect tab.count(css(".alert")) == 0

  tab.click("Meetings")
  tab.click("Plan a meeting")
  tab.click("Save")
  tab.click("Excuse Uta")
  tab.click("Is absent that day…")
  tab.click("Save")
  expect substitutes(tab) == ["Ole for Uta"]
  expect figures(tab) == "3 of 3 seats filled, Quorum of 2 met"
}

test "a paste with one bad line adds nobody, and stays to be corrected" {
  tab = open_tab("/lists")
  tab.click("Paste several into Außendienst")
  tab.type("Candidates, in order", "Ida, w\nOle")
  tab.click("Save")
  expect tab.is_visible("Line 2: Add w, m or d after the name.")
  tab.type("Candidates, in order", "Ida, w\nuwe seidel, m")
  tab.click("Save")
  expect tab.has_text(css(".alert"), "Uwe Seidel is already on the roll.")
  tab.click("Cancel")
  expect tab.count(css(".candidate")) == 18
}

test "a row's place on the list isn't taken for its votes" {
  tab = open_tab("/lists")
  tab.click("Paste several into Außendienst")
  tab.type("Candidates, in order", "Ida\tw\t41\t1\nOle\tm\t12\t2")
  tab.click("Save")
  expect tab.count(css(".candidate")) == 18
  expect tab.is_visible("Line 1: It has two numbers of votes. Take one out.")
}
