// Reads candidates that were typed one to a line, or copied from a spreadsheet.
import unicode
import ./roll { Details }
import ./rules { Gender }

pub data Entry { details: Details, is_elected: Bool }

pub data BadLine { number: Int, problem: Text }

// A line has a name, and then in any order a gender and perhaps an email address, a number of votes
// and the word "elected".
pub fn read_candidates(text: Str) -> List<Entry> {
  var entries = List<Entry>()
  for index, line in text.lines() {
    if not line.is_blank() { entries.push(read_line(line, index + 1)) }
  }

  entries
}

fn read_line(line: Str, number: Int) -> Entry {
  // Between tabs or semicolons, a comma can be part of a name, as in "Roth, Andreas".
  separator: u8 = if line.has('\t') { '\t' } else if line.has(';') { ';' } else { ',' }
  cells = line.split(separator).list()
  var gender: Gender? = none, email: Text? = none, votes: Size? = none, is_elected = false
  for untrimmed in cells[1..] {
    cell = unicode.trim(untrimmed)
    word = unicode.lower(cell)
    if gender_for(word) is some(named) {
      set_once(edit gender, named, number, "genders")
    } else if word is "elected" | "gewählt" {
      is_elected = true
    } else if cell.has('@') {
      set_once(edit email, cell, number, "email addresses")
    } else if cell.parse_digits(10) is some(digits) and Size.of(digits) is some(count) {
      set_once(edit votes, count, number, "numbers of votes")
    } else if not cell.is_empty() {
      fail BadLine {
        number,
        problem: "“{cell}” isn't a gender, an email address or a number of votes.",
      }
    }
  }

  known = gender else fail BadLine { number, problem: "Add w, m or d after the name." }
  Entry {
    details: Details { name: unicode.trim(cells[0]), gender: known, email: email else "", votes },
    is_elected,
  }
}

// If two cells disagree, only the secretary knows which was meant.
fn set_once<T: Equal>(edit field: T?, take value: T, number: Int, plural: Str) {
  if field is some(earlier) and earlier != value {
    fail BadLine { number, problem: "It has two {plural}. Take one out." }
  }

  field = value
}

table gender_for(word: Str) -> Gender? {
  "w" or "f" or "woman" or "female" or "frau" or "weiblich" => :woman
  "m" or "man" or "male" or "mann" or "männlich" => :man
  "d" or "diverse" or "divers" => :diverse
  else                         => none
}
