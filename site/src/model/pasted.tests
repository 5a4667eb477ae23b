test "a spreadsheet's row may have a comma in its name, and empty cells" {
  expect read_candidates("Roth, Uta\t\tGewählt\t41\tW\tuta@example.org\r\n") == [
    Entry {
      details: Details { name: "Roth, Uta", gender: :woman, email: "uta@example.org", votes: 41 },
      is_elected: true,
    },
  ]
}

test "a bad line is reported by its number, counting blank ones" {
  expect read_candidates("Uta, w\n\nOle") fails BadLine { number: 3, .. }
  expect read_candidates("Roth, Uta, w") fails BadLine { number: 1, .. }
  expect read_candidates("Uta, w, -4") fails BadLine { number: 1, .. }
}

type Cell =
  | woman
  | also_woman
  | man
  | address
  | other_address
  | votes
  | other_votes
  | elected
  | empty

table text_of(cell: Cell) -> Str {
  :woman         => "w"
  :also_woman    => "Frau"
  :man           => "Mann"
  :address       => "uta@example.org"
  :other_address => "kern@example.org"
  :votes         => "41"
  :other_votes   => "3"
  :elected       => "gewählt"
  :empty         => ""
}

test "a line is read with all that it says, or else refused" (cells: [Cell; 5]) {
  line = "Uta\t{cells.map(cell => Text(text_of(cell))).join("\t")}"
  is_woman = cells.has(:woman) or cells.has(:also_woman)
  is_clear = is_woman != cells.has(:man)
    and not (cells.has(:address) and cells.has(:other_address))
    and not (cells.has(:votes) and cells.has(:other_votes))
  if not is_clear {
    expect read_candidates(line) fails BadLine { number: 1, .. }
    return
  }

  Entry { details, is_elected } = read_candidates(line)[0]
  expect details.gender == (if is_woman { :woman } else { :man })
    and is_elected == cells.has(:elected)
  for cell in [Cell.address, :other_address] {
    expect (details.email == text_of(cell)) == cells.has(cell)
  }

  expect (details.votes == 41) == cells.has(:votes)
    and (details.votes == 3) == cells.has(:other_votes)
}
