// Steps and questions that the page tests share. The tests' clock starts on Monday, March 1, 2027,
// so the example's next meeting is on March 11.
import test_tabs { BrowserTab, becomes_true, css, open_tab, role }
import ../model/council { Council }
import ./saves { store_council }

pub fn open_next_meeting() -> BrowserTab {
  tab = open_tab("/")
  tab.click("See who sits, and why")
  tab
}

// Opens the first meeting that was planned for this council.
pub fn open_council(council: Council) -> BrowserTab {
  tab = open_tab("/meetings/1")
  store_council(tab, council)
  tab
}

// The attendance list, without its signatures.
pub fn attendance_rows(tab: BrowserTab) -> List<Text> {
  tab.texts(css("tbody tr > :not(:last-child)")).chunks(3).map(row => row.join(" | "))
}

// Each item's count, from the attendance list.
pub fn totals(tab: BrowserTab) -> List<Text> {
  open_part(tab, "Attendance")
  tab.texts(css(".totals li")).map(line => line.cut_text(": ").1 else line)
}

pub fn signers(tab: BrowserTab) -> List<Text> {
  tab.texts(css("tbody tr:has(.signature) > :first-child"))
}

// The cells of the screen "Substitutes", other than the numbers of meetings.
pub fn stints(tab: BrowserTab) -> List<Text> {
  tab.click("Substitutes")
  tab.texts(css("tbody tr > :first-child, .stints span"))
}

pub fn answer(tab: BrowserTab, name: Str, reply: Str) { tab.type("Answer for {name}", reply) }

pub fn correct(tab: BrowserTab, name: Str, reply: Str) {
  tab.click("Correct the attendance")
  answer(tab, name, reply)
  tab.click("Save")
}

// The day of each correction, followed by its changes.
pub fn corrections(tab: BrowserTab) -> List<Text> {
  open_part(tab, "Attendance")
  tab.texts(css(".corrections strong, .corrections p"))
}

pub fn choose_item(tab: BrowserTab, title: Str) { tab.click(css(".item-title", text: title)) }

// The name plates of the seats that don't have their own member in them.
pub fn substitutes(tab: BrowserTab) -> List<Text> { tab.texts(css(".substitute .plate")) }

pub fn figures(tab: BrowserTab) -> Text { tab.texts(css(".figure p")).join(", ") }

pub fn pick(tab: BrowserTab, field: Str, name: Str) {
  tab.type(field, name)
  tab.click(role(:option, name))
}

pub fn go_to_next_meeting(tab: BrowserTab) {
  tab.click("Meetings")
  tab.click("See who sits, and why")
}

pub fn open_part(tab: BrowserTab, label: Str) { tab.click(css("[role=tab] span", text: label)) }

pub fn start_council(seats: Int) -> BrowserTab {
  tab = open_tab("/")
  tab.click("Start your own")
  tab.type("Workplace", "Bäckerei Kern")
  tab.type("Number of seats", "{seats}")
  tab.click("Save")
  tab
}
