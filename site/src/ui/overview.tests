import test_tabs { css, open_tab }

with test_tabs

test "the first visit shows who sits at the example's next meeting" {
  tab = open_tab("/")
  expect tab.texts(css(".plate")) == [
    "Petra Lindner",
    "Murat Yilmaz",
    "Stefan Krüger",
    "Aylin Demir for Sabine Vogt",
    "Thomas Berger moved up",
    "Andreas Roth",
    "Katrin Schubert",
    "Piotr Nowak",
    "Felix Brandt for Michael Franke",
  ]
  expect tab.texts(css(".figure p"))
    == ["9 of 9 seats filled", "Quorum of 5 met", "3 held by women", "Minimum of 3 met"]
}

test "the meetings are listed with their substitutes" {
  tab = open_tab("/")
  expect tab.texts(css("[aria-label=Planned] .about small"))
    == ["With Aylin Demir, Monika Haas, Felix Brandt, Lena Hoffmann", "With Felix Brandt"]
  expect tab.texts(css("[aria-label=Held] .about small")) == ["With Lena Hoffmann"]
}
