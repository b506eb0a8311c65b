// The list that the prizes are paid from.
import csv
import printf
import ./contest { Outcome }

// Best first. Readers typed the names, so neither a terminal nor a spreadsheet may act on them.
pub fn as_csv(outcome: Outcome) -> Text {
  var winners = outcome.players.filter(player => player.prize > 0)
  winners.sort_by(winner => (-winner.score, winner.subscriber.number[..]))

  var writer = csv.Writer.for_people(',', line_ending: :lf)
  writer.write_row(["subscriber", "name", "score", "prize"])
  for winner in winners {
    writer.write_row([
      printf.replace_control_chars(winner.subscriber.number),
      printf.replace_control_chars(winner.name),
      "{winner.score}",
      "{winner.prize}",
    ])
  }

  writer.take_text()
}
