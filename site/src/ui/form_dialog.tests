// What every form does when another tab saves while it's open.
import test_tabs { css, open_tab }

with test_tabs

test "a form that was left open doesn't undo a resignation from another tab" {
  tab = open_tab("/lists")
  tab.click("Edit Petra Lindner")
  other = open_tab("/lists")
  other.click("Edit Petra Lindner")
  other.type("Leaving", "Resigned")
  other.click("Save")

  tab.type("Email (optional)", "petra@example.org")
  tab.press("enter")
  expect other.texts(css(".candidate .about"))[0]
    == "Petra Lindner Woman · Resigned, last day Mar 1, 2027"
}
