// The list that the prizes are paid from.
import csv
import printf
import ./contest { Outcome, Player }
import ./csv_list

const headings: List<Text> = ["subscriber", "name", "score", "prize"]

// Best first.
pub fn to_pay(outcome: Outcome) -> List<Player> {
  // Paying everyone on the list leaves exactly the carryover.
  claim result.sum(winner => winner.prize) + outcome.carryover == outcome.fund

  // Everyone who won something is there once, with their own prize, and nobody else is.
  claim is_permutation(result, outcome.players.filter(player => player.prize > 0))
  claim result.all_distinct(winner => winner.subscriber)
  claim every low in 0..result.size {
    every high in 0..low { result[high].score >= result[low].score }
  }

  var winners = outcome.players.filter(player => player.prize > 0)
  winners.sort_by(winner => (-winner.score, winner.subscriber.number[..]))
  winners
}

pub fn as_csv(outcome: Outcome) -> Text {
  claim csv_list.has_written(to_pay(outcome).size)
  claim before csv.Writer.write_row(_, row) {
    csv_list.is_next(row, headings, to_pay(outcome).map(cells))
  }

  csv_list.write(headings, to_pay(outcome), cells)
}

fn cells(winner: Player) -> List<Text> {
  claim result.size == headings.size
  claim result[0] == winner.subscriber.number
    or winner.subscriber.number.char_list().any(char => char.is_unsafe_to_print())
  claim result[2].to_int() == winner.score and result[3].to_int() == winner.prize

  [
    printf.replace_control_chars(winner.subscriber.number),
    printf.replace_control_chars(winner.name),
    "{winner.score}",
    "{winner.prize}",
  ]
}
