import test_tabs { css }
import ./steps { choose_item, open_next_meeting, pick }

with test_tabs

test "a new item calls substitutes for those who are involved or away" {
  tab = open_next_meeting()
  tab.click("Add an item")
  tab.type("Title", "Bonus")
  pick(tab, "Personally involved", "Murat Yilmaz")
  pick(tab, "Personally involved", "Klaus Neumann")
  pick(tab, "Away for this item", "Andreas Roth")
  tab.click("Save")
  expect tab.texts(css(".swap"))[2..]
    == ["Monika Haas for Murat Yilmaz", "Lena Hoffmann for Andreas Roth"]
}

test "an item isn't saved without a title, or with a name that was typed but not picked" {
  tab = open_next_meeting()
  tab.click("Add an item")
  tab.click("Save")
  expect tab.is_visible("Give the item a title.")
  tab.type("Title", "Bonus")
  tab.type("Personally involved", "Murat")
  tab.click("Save")
  expect tab.is_visible("Pick the name that you typed from the list, or clear it.")
}

test "an item that's moved keeps its substitute" {
  tab = open_next_meeting()
  tab.focus("Move Transfer of Piotr Nowak")
  for key in ["space", "up", "up", "space"] { tab.press(key) }
  expect tab.texts(css(".item-title, .swap"))[..3] == [
    "1. Transfer of Piotr Nowak",
    "Lena Hoffmann for Piotr Nowak",
    "2. Minutes of the last meeting",
  ]
}

test "deleting the item that's shown goes back to the whole meeting" {
  tab = open_next_meeting()
  choose_item(tab, "3. Transfer of Piotr Nowak")
  tab.click("Edit Transfer of Piotr Nowak")
  tab.click("Delete item")
  expect tab.texts(css(".card h2")) == ["The meeting as a whole"]
  expect tab.texts(css(".swap")) == ["Monika Haas for Petra Lindner"]
}
