// Reads contests.csv, which lists the season's contests in order.
import ../contest { Terms }
import ../mailbag { EntryLimit }
import ../names { name_key }
import ../prizes { Percent, RoundTo, Rupees, Shares }
import ../roll { DatedRoll, Roll }
import ./cells { read_date }
import ./sheet { Row, Sheet }

// A row of contests.csv. The contest's mailbag applies the limit and the roll, and the date only
// matters if the season has a roll.
pub data Listing { terms: Terms, entry_limit: EntryLimit, roll: DatedRoll? = none }

pub fn read_contests(text: Str, season_roll: Frozen<Roll>?) -> List<Listing> {
  listed = Sheet.read(text)
  name_at = listed.column("contest")
  fund_at = listed.column("fund")
  shares_at = listed.column("shares")
  limit_at = listed.column("entry_limit")
  round_to_at = listed.find_column("round_to")
  date_at: Size? = if season_roll is none { none } else { listed.column("date") }

  var contests = List<Listing>(), names = Set<Text>()
  for row in listed.rows {
    name = row.cells[name_at]
    if name is "" | "." | ".." or name.has('/') {
      fail row.problem("a contest must be named as its folder is")
    }

    if not names.add(name_key(name)) { fail row.problem("{name} is listed twice") }
    added = read_rupees(row.cells[fund_at])
      else fail row.problem("the fund must be whole rupees, such as 25000")
    shares = read_shares(row.cells[shares_at])
      else fail row.problem("the shares must be percentages that add up to 100, such as 50 30 20")
    entry_limit = read_entry_limit(row.cells[limit_at])
      else fail row.problem("the entry limit must be 1 or more")
    round_to = read_round_to(row, round_to_at)
      else fail row.problem("round_to must be whole rupees, 1 or more, such as 10")
    var listing = Listing { terms: Terms { name, added, shares, round_to }, entry_limit }
    if season_roll is some(subscribed) and date_at is some(at) {
      date = read_date(row, at) else fail row.problem("with a roll, every contest needs a date")
      listing.roll = DatedRoll { roll: subscribed, date }
    }

    contests.push(listing)
  }

  contests
}

fn read_rupees(cell: Str) -> Rupees? { Rupees.of(try cell.to_int()) }
fn read_entry_limit(cell: Str) -> EntryLimit? { EntryLimit.of(try cell.to_int()) }

fn read_shares(cell: Str) -> Shares? {
  var shares = List<Percent>()
  for word in cell.words() { shares.push(try Percent.of(try word.to_int())) }
  Shares.of(shares)
}

fn read_round_to(row: Row, column: Size?) -> RoundTo? {
  at = column else return 1
  if row.cells[at].is_empty() { 1 } else { RoundTo.of(try row.cells[at].to_int()) }
}
