import test_tabs { css, open_tab }
import ./old_backups { held_backup }
import ./saves { as_save, backup_of, open_other_browser, restore_from, store_text }
import ./steps { start_council, substitutes }

with test_tabs

test "a new council starts empty, and each screen says so" {
  tab = start_council(3)
  expect tab.has_text(css(".alert"), "The lists have 0 of the council's 3 elected members.")
  expect not tab.is_visible("Start your own")
  tab.click("Absences")
  expect tab.is_visible("No absence has been entered.")
  tab.click("Meetings")
  expect tab.is_visible("No meeting is planned.") and tab.is_visible("No meeting is coming up")
}

test "a backup brings everything back, but asks before it replaces a real council" {
  saved = backup_of(open_other_browser())
  tab = start_council(3)
  tab.click("Rules")
  restore_from(tab, saved)
  tab.click("Cancel")
  expect tab.value("Name of the workplace") == "Bäckerei Kern"
  restore_from(tab, saved)
  tab.click("Replace")
  expect backup_of(tab) == saved
}

test "an example that has been worked on isn't replaced without asking" {
  tab = open_tab("/rules")
  tab.type("Name of the workplace", "Our real works")
  tab.press("enter")
  tab.reload()
  if each(true, false) {
    restore_from(tab, held_backup)
  } else {
    tab.click("Start your own")
    tab.type("Workplace", "Bäckerei Kern")
    tab.type("Number of seats", "3")
    tab.click("Save")
  }

  expect tab.is_visible("Replace Our real works?")
}

test "a held meeting opens as it was recorded, from storage or a backup" {
  tab = open_tab("/rules")
  if each(true, false) {
    store_text(tab, as_save(held_backup))
  } else {
    restore_from(tab, held_backup)
  }

  tab.visit("/meetings/1")
  expect substitutes(tab) == ["Bea for Anna", "Bodo for Berta"]
}

test "a file that isn't a backup changes nothing" {
  tab = open_tab("/rules")
  restore_from(tab, each("", `{}`, "Petra, w"))
  expect tab.is_visible("That file isn't a backup from this page, so nothing was changed.")
  expect tab.is_disabled("Undo")
}
