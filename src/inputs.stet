// Reads the editor's files. Money depends on them, so a mistake is refused and never skipped.
import time { Date }
import unicode
import ./contest { Terms }
import ./mailbag { Entry, EntryLimit, Mailbag }
import ./marking { Clue, Ruling, Solution }
import ./prizes { Percent, RoundTo, Rupees, Shares }
import ./roll { DatedRoll, Period, Roll }
import ./inputs/sheet { Row, Sheet }
import ./subscribers { Subscriber }
import ./tamil { Word }

// A row of contests.csv. The contest's mailbag applies the limit and the roll, and the date only
// matters if the season has a roll.
pub data Listing { terms: Terms, entry_limit: EntryLimit, roll: DatedRoll? = none }

pub fn read_contests(text: Str, season_roll: Frozen<Roll>?) -> List<Listing> {
  listed = Sheet.read(text)
  name_at = listed.column("contest")
  fund_at = listed.column("fund")
  shares_at = listed.column("shares")
  limit_at = listed.column("entry_limit")
  round_to_at = listed.find_column("round_to")
  date_at: Size? = if season_roll is none { none } else { listed.column("date") }

  var contests = List<Listing>(), names = Set<Text>()
  for row in listed.rows {
    name = row.cells[name_at]
    if name is "" | "." | ".." or name.has('/') {
      fail row.problem("a contest must be named as its folder is")
    }

    if not names.add(tamil.name_key(name)) { fail row.problem("{name} is listed twice") }
    added = read_rupees(row.cells[fund_at])
      else fail row.problem("the fund must be whole rupees, such as 25000")
    shares = read_shares(row.cells[shares_at])
      else fail row.problem("the shares must be percentages that add up to 100, such as 50 30 20")
    entry_limit = read_entry_limit(row.cells[limit_at])
      else fail row.problem("the entry limit must be 1 or more")
    round_to = read_round_to(row, round_to_at)
      else fail row.problem("round_to must be whole rupees, 1 or more, such as 10")
    var listing = Listing { terms: Terms { name, added, shares, round_to }, entry_limit }
    if season_roll is some(subscribed) and date_at is some(at) {
      date = read_date(row, at) else fail row.problem("with a roll, every contest needs a date")
      listing.roll = DatedRoll { roll: subscribed, date }
    }

    contests.push(listing)
  }

  contests
}

fn read_rupees(cell: Str) -> Rupees? { Rupees.of(try cell.to_int()) }
fn read_entry_limit(cell: Str) -> EntryLimit? { EntryLimit.of(try cell.to_int()) }

fn read_shares(cell: Str) -> Shares? {
  var shares = List<Percent>()
  for word in cell.words() { shares.push(try Percent.of(try word.to_int())) }
  Shares.of(shares)
}

fn read_round_to(row: Row, column: Size?) -> RoundTo? {
  at = column else return 1
  if row.cells[at].is_empty() { 1 } else { RoundTo.of(try row.cells[at].to_int()) }
}

// Returns none if the cell is empty.
fn read_date(row: Row, column: Size) -> Date? {
  typed = row.cells[column]
  if typed.is_empty() { return none }
  date =
    Date.parse(typed) else fail row.problem("\"{typed}\" must be a real day, written as 2027-01-08")
  date
}

pub fn read_roll(text: Str) -> Roll {
  listed = Sheet.read(text)
  subscriber_at = listed.column("subscriber")
  from_at = listed.column("from")
  until_at = listed.column("until")
  name_at = listed.find_column("name")
  if listed.rows.is_empty() { fail listed.headings.problem("there are no subscribers") }

  var subscribed = Roll()
  for row in listed.rows {
    subscriber =
      read_subscriber(row, subscriber_at) else fail row.problem("the row has no subscriber")
    name = read_name(row, name_at)
    if name.contains("??") {
      fail row.problem("the name's Tamil has become ??, so this wasn't saved as UTF-8")
    }

    period = Period { from: read_date(row, from_at), until: read_date(row, until_at) }
    if period.from is some(from) and period.until is some(until) and until < from {
      fail row.problem("until is before from")
    }

    subscribed.add(subscriber, name, period)
  }

  subscribed
}

// Most readers type the same few answers, so each is normalized just once.
type WordCache { words: Map<Text, Word> = Map() }
  claim every typed, word in @words { word == Word(typed) }

fn WordCache.word(edit self, typed: Str) -> Word {
  claim result == Word(typed)

  copy @words.get_or_insert_by(typed, () => Word(typed))
}

// Where the parts of an entry are in its row.
data Columns {
  subscriber: Size,
  name: Size?,
  answers: List<Size>,   // one for each clue, in the key's order
  standing: List<Size>,  // those of the clues that aren't withdrawn
}

pub fn read_entries(
  text: Str,
  clues: [Clue],
  limit: EntryLimit,
  dated: DatedRoll? = none,
) -> Mailbag {
  claim if succeeds { result.limit == limit and result.roll == dated }

  // Each step covers the whole file, so their order decides which mistake is reported. Headings
  // come first, since an entry under the wrong ones may only seem to lack its Tamil or its number.
  entries = Sheet.read(text)
  columns = find_columns(entries, clues)
  if entries.rows.first_where(row => has_other_headings(row, entries.keys, columns)) is some(row) {
    fail row.problem(
      "these headings differ from the file's, "
        + "so put this batch in the same columns and remove this row"
    )
  }

  if entries.rows.first_where(row => has_lost_tamil(row, columns)) is some(row) {
    fail row.problem(
      "the Tamil has become ??, so this wasn't saved as UTF-8. Restore the entry, "
        + "or if the reader really typed ??, emptying those cells will do"
    )
  }

  var mail = Mailbag(limit, dated), cache = WordCache {}
  for row in entries.rows {
    sender = read_subscriber(row, columns.subscriber)
    if sender is none and dated is none { fail row.problem("the entry has no subscriber") }
    name = read_name(row, columns.name)
    answers = columns.answers.map(at => cache.word(row.cells[at]))
    mail.add(sender, Entry { line: row.line, name, answers })
  }

  mail
}

fn find_columns(entries: Sheet, clues: [Clue]) -> Columns {
  subscriber = entries.column("subscriber")
  name = entries.find_column("name")

  // A heading with a digit is taken for a clue's, whose answers would otherwise go unmarked. This
  // comes before looking for the clues' columns, so that a mistyped heading is the one that's
  // named.
  labels = Set.of(clues.map(clue => tamil.name_key(clue.label)))
  for at, heading in entries.headings.cells {
    if heading.char_list().any(unicode.is_digit) and not labels.has(entries.keys[at]) {
      fail entries.headings.problem(
        "\"{heading}\" isn't a clue in the key, so add it to key.csv or correct the heading"
      )
    }
  }

  var columns = Columns { subscriber, name, answers: [], standing: [] }
  for clue in clues {
    at = entries.column(clue.label)
    columns.answers.push(at)
    if clue.ruling is :stands(_) { columns.standing.push(at) }
  }

  columns
}

// A batch that was pasted in under other headings would be marked against the wrong clues.
fn has_other_headings(row: Row, file_keys: [Text], columns: Columns) -> Bool {
  if not row.cells.any(cell => is_subscriber_heading(cell)) { return false }
  keys = row.cells.map(cell => tamil.name_key(cell))
  if keys == file_keys { return false }
  found = Set.of(keys)
  columns.answers.all(at => found.has(file_keys[at]))
}

// Looking for a b first saves making a key of every answer, which is slow.
fn is_subscriber_heading(cell: Str) -> Bool {
  (cell.has('b') or cell.has('B')) and tamil.name_key(cell) == "subscriber"
}

// A spreadsheet's plain CSV format saves each Tamil character as ?, so every answer would be blank.
fn has_lost_tamil(row: Row, columns: Columns) -> Bool {
  columns.standing.all(at => row.cells[at].is_ascii())
    and columns.standing.any(at => row.cells[at].contains("??"))
}

// Returns none if the row has no number.
fn read_subscriber(row: Row, column: Size) -> Subscriber? {
  typed = row.cells[column]

  // Every number that begins with the same digits would be taken for one subscriber.
  if subscribers.is_rounded(typed) {
    fail row.problem("a spreadsheet has rounded the subscriber number to {typed}")
  }

  Subscriber.read(typed)
}

fn read_name(row: Row, column: Size?) -> Str {
  at = column else return ""
  unicode.trim_where(row.cells[at], tamil.is_invisible)
}
