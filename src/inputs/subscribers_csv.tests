import ./sheet { refusal }

pub fn roll_of(rows: Str) -> Roll { read_roll("subscriber,name,from,until\n{rows}") }

test "a roll is read by heading as a spreadsheet saves it, and needs no names" {
  expect read_roll("\u{feff}Until,Phone 2, FROM ,Subscriber\r\n,,,\r\n 2027-01-08 ,5,,s-௧\r\n")
    == roll_of("S1,,,2027-01-08")
}

test "a wrong roll is refused" {
  for heading in ["subscriber", "from", "until"] {
    expect refusal(() => read_roll("subscriber,from,until\nS1,,".replace(heading, "x")))
      == "1: no column is headed \"{heading}\""
  }

  expect refusal(() => read_roll("")) == "1: no column is headed \"subscriber\""
  expect refusal(() => roll_of(each("", ",,,"))) == "1: there are no subscribers"
  for (row, said) in [
    (",மீனா,,", "the row has no subscriber"),
    ("-,,,", "the row has no subscriber"),
    ("9.19877E+11,,,", "a spreadsheet has rounded the subscriber number to 9.19877E+11"),
    ("S2,அ. ??,,", "the name's Tamil has become ??, so this wasn't saved as UTF-8"),
    ("S2,,2027-01-01,2026-12-31", "until is before from"),
    ("S2,,", "a row has a different number of cells than the header"),
  ] {
    expect refusal(() => roll_of("S1,மீனா?,2027-01-08,2027-01-08\n{row}")) == "3: {said}"
  }
}
