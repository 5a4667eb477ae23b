import test_tabs { BrowserTab, css, wait }
import ../model/fixtures { add_bare_meeting, werk_nord }
import ./steps { go_to_next_meeting, open_council, open_next_meeting, open_part }

with test_tabs

fn choose_letter(tab: BrowserTab, name: Str) { tab.click(css(".recipient strong", text: name)) }

fn open_letter_to(name: Str) -> BrowserTab {
  tab = open_next_meeting()
  open_part(tab, "Invitations")
  choose_letter(tab, name)
  tab
}

fn pending(tab: BrowserTab) -> Text {
  tab.texts(css(".recipient :is(strong, .badge)"))
    .chunks(2)
    .list()
    .filter(row => row[1] != "Sent")
    .map(row => row.join(": "))
    .join(", ")
}

test "a substitute for one item is told about that item alone" {
  tab = open_letter_to("Lena Hoffmann")
  tab.click("Copy")
  expect tab.copied() == """
    Invitation: Regular meeting, 11 March 2027

    Dear Lena Hoffmann,

    You are invited as a substitute member, for the items below only.

    When: 11 March 2027, 09:30
    Where: Room 2.14

    Agenda:
    3. Transfer of Piotr Nowak

    If you can't attend, please tell me at once and say why, so that I can invite a substitute.

    Kind regards
    Works council of Hansa Pumpenwerke
    """
}

test "a member's letter marks the item that concerns them, and opens in mail in German" {
  tab = open_letter_to("Piotr Nowak")
  expect tab.has_text(css(".letter"), "3. Transfer of Piotr Nowak (without you)")
  tab.click("Deutsch")
  link = tab.attribute("Open in mail", "href") else ""
  expect link.starts_with("mailto:piotr.nowak@example.org?subject=Einladung%3A%20Regular")
  expect link.contains("&body=Guten%20Tag%20Piotr%20Nowak%2C%0D%0A")
}

test "marking one letter leaves the other ten to send" {
  tab = open_letter_to("Aylin Demir")
  expect tab.is_visible("11 to send")
  tab.click("Mark as sent")
  expect tab.is_visible("10 to send") and tab.is_disabled("Mark as sent")
}

fn delete_absence(tab: BrowserTab, label: Str) {
  tab.click("Absences")
  tab.click("Edit {label}")
  tab.click("Delete absence")
  go_to_next_meeting(tab)
  open_part(tab, "Invitations")
}

test "when a member can come after all, the letters that have to follow are listed" {
  tab = open_letter_to("Petra Lindner")
  tab.click("Mark all as sent")
  delete_absence(tab, "Sabine Vogt, from Mar 8, 2027")
  expect pending(tab) == "Monika Haas: To withdraw, Sabine Vogt: To send, Aylin Demir: Send again"
  tab.click("Mark as sent")
  expect pending(tab) == "Sabine Vogt: To send, Aylin Demir: Send again"
}

// Two members can come after all, so there are letters of every status.
fn open_changed_letters() -> BrowserTab {
  tab = open_letter_to("Petra Lindner")
  tab.click("Mark all as sent")
  delete_absence(tab, "Sabine Vogt, from Mar 8, 2027")
  delete_absence(tab, "Michael Franke, from Mar 10, 2027")
  tab
}

test "a double click on one withdrawal leaves the next one to be sent" {
  set_time_limit(2m)

  tab = open_changed_letters()
  expect pending(tab).starts_with("Monika Haas: To withdraw, Lena Hoffmann: To withdraw, ")
  tab.double_click("Mark as sent")
  expect pending(tab).starts_with("Lena Hoffmann: To withdraw, ")
  expect tab.is_visible("Choose someone to see their letter.")
}

test "whichever letter is open, a double click marks that one and no other" {
  set_time_limit(3m)

  tab = open_changed_letters()
  before = pending(tab).split_text(", ").list()
  expect before.size == 6
  for letter in before {
    choose_letter(tab, letter.cut(':').0)
    tab.double_click("Mark as sent")
    expect pending(tab) == before.filter(other => other != letter).join(", ")
    tab.click("Undo")
  }
}

test "a meeting that was recorded too soon still knows which letters went out" {
  tab = open_letter_to("Petra Lindner")
  tab.click("Mark all as sent")
  wait(240h)
  tab.click("Record as held")
  tab.click("Save")
  tab.reload()
  tab.click("Withdraw the record")
  tab.click("Withdraw")
  delete_absence(tab, "Sabine Vogt, from Mar 8, 2027")
  expect pending(tab) == "Monika Haas: To withdraw, Sabine Vogt: To send, Aylin Demir: Send again"
}

test "deleting a meeting first says who has been invited to it" {
  tab = open_letter_to("Aylin Demir")
  tab.click("Mark as sent")
  choose_letter(tab, "Lena Hoffmann")
  tab.click("Mark as sent")
  tab.click("Edit meeting")
  tab.click("Delete meeting")
  expect tab.is_visible(
    "Invitations have gone to Aylin Demir, Lena Hoffmann. The page won't withdraw those, so tell them yourself that the meeting is off."
  )
  tab.press("escape")
  tab.click("Cancel")
  expect tab.is_visible("9 to send")
}

test "someone who has moved up is invited as a member" {
  tab = open_letter_to("Thomas Berger")
  expect tab.has_text(css(".letter"), "You are invited to this works council meeting.")
  expect tab.texts(css(".recipient small"))
    == ["Substitute", "Substitute for item 4", "Substitute", "Substitute for item 3"]
}

test "a letter for a meeting with no place or agenda says that the agenda will follow" {
  var council = werk_nord()
  id = add_bare_meeting(edit council)
  tab = open_council(council)
  tab.visit("/meetings/{id}")
  open_part(tab, "Invitations")
  choose_letter(tab, "Arne")
  tab.click("Copy")
  expect tab.copied() is some(english)
    and english.contains("\n\nWhen: 1 March 2027, 14:00\n\nThe agenda will follow.\n\n")
    and not english.contains("Where")
  tab.click("Deutsch")
  tab.click("Copy")
  expect tab.copied() is some(german)
    and german.contains("\n\nWann: 01.03.2027, 14:00 Uhr\n\nDie Tagesordnung folgt.\n\n")
  open_part(tab, "Attendance")
  expect tab.texts(css("hgroup p")) == ["01.03.2027 · 14:00 Uhr"]
}

test "in German, a withdrawal has no agenda, and a substitute for one item is told only of that" {
  tab = open_council(werk_nord())
  delete_absence(tab, "Anton, from Mar 1, 2027")
  tab.click("Deutsch")
  expect pending(tab) == "Arne: To withdraw, Anton: To send"
  choose_letter(tab, "Arne")
  tab.click("Copy")
  expect tab.copied() == """
    Rücknahme der Einladung: Regular meeting, 01.03.2027

    Guten Tag Arne,

    ich nehme deine Einladung zu dieser Betriebsratssitzung zurück. Bitte nimm nicht teil.

    Wann: 01.03.2027, 09:05 Uhr
    Wo: Room 2

    Mit kollegialen Grüßen
    Betriebsrat Werk Nord
    """

  choose_letter(tab, "Bea")
  expect tab.texts(css(".recipient[aria-pressed=true] .badge")) == ["Sent"]
  tab.click("Copy")
  expect tab.copied() is some(letter)
    and letter.contains(
      "hiermit lade ich dich als Ersatzmitglied nur zu den folgenden Punkten ein."
    )
    and letter.contains("\n\nTagesordnung:\n2. Topic 2\n\n")
}
