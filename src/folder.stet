// Reads a season's folder, and plays its contests in order.
import io
import ./contest { Contest, Outcome }
import ./inputs/contests_csv { Listing }
import ./inputs/entries_csv
import ./inputs/file { BadInput, read_file }
import ./inputs/key_csv
import ./inputs/subscribers_csv
import ./names { name_key }
import ./roll { Roll }
import ./season { Season }
import ./unlisted { refuse_unlisted }

// A contest, and the season as it stood once that contest was judged.
pub data Results { week: Contest, so_far: Season } where so_far.outcomes.size > 0

pub fn Results.outcome(self) -> read Outcome { @so_far.outcomes[@so_far.outcomes.size - 1] }

// Stops at the contest that's named, or else the last. Later ones needn't have their files yet.
pub fn judge(folder: Path, wanted: Str?) -> Results {
  claim if succeeds { file.has_read_no_zero_byte() }

  // Unless a contest is named, the folder has been checked against what contests.csv lists.
  claim if succeeds and wanted is none {
    any contests_csv.read_contests(_, _) returned contests {
      refuse_unlisted(folder, contests) returned _
    }
  }

  season_roll = find_roll("{folder}/subscribers.csv")
  listed = read_file("{folder}/contests.csv", text => contests_csv.read_contests(text, season_roll))
  if wanted is none { refuse_unlisted(folder, listed) }
  key = wanted.map(name => name_key(name))
  last = listed.find_last_where(row => key is none or key == name_key(row.terms.name))
    else fail BadInput { message: "contests.csv doesn't list {wanted else "any contest"}" }

  var so_far = Season()
  for row in listed[..last] { _ = play(edit so_far, folder, row) }
  week = play(edit so_far, folder, listed[last])
  Results { week, so_far }
}

// A link that leads nowhere is a roll that can't be read. Taking it for none would pay any number.
fn find_roll(path: Path) -> Frozen<Roll>? {
  if not io.exists(path) { return none }
  Frozen.of(read_file(path, text => subscribers_csv.read_roll(text)))
}

fn play(edit so_far: Season, folder: Path, listing: Listing) -> Contest {
  // The contest is judged once, on the terms that were listed for it.
  claim if succeeds {
    result.terms == listing.terms
      and result.mail.limit == listing.entry_limit
      and result.mail.roll == listing.roll
      and so_far.outcomes == old so_far.outcomes + [result.judge(old so_far.carryover)]
  }

  name = listing.terms.name
  clues = read_file("{folder}/{name}/key.csv", text => key_csv.read_key(text))
  mail = read_file("{folder}/{name}/entries.csv", text => {
    entries_csv.read_entries(text, clues, listing.entry_limit, listing.roll)
  })

  week = Contest { terms: listing.terms, clues, mail }
  so_far.play(week) catch season.FundsTooLarge(_) {
    fail BadInput { message: "the funds up to {name} are too large to add up" }
  }

  week
}
