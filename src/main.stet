// The command line. Nothing is printed until the whole season has been read without a mistake.
import cli
import io
import system
import ./folder
import ./inputs/file { BadInput }
import ./mark_sheet
import ./report
import ./uncounted
import ./winners

// If results are printed, no file that was read has a zero byte.
claim before io.write_stdout(_) { file.has_read_no_zero_byte() }
claim never uses files except [io.read, io.exists, io.list_names]

// Marks a Tamil word puzzle contest, and divides its prizes.
data Options {
  contest: Text?,  // the contest to judge, if not the season's last
  command: Command,
}

type Command =
  | report(season: cli.File, Lengths)          // print prizes, standings and wrong answers
  | winners(season: cli.File)                  // print who is paid what, as CSV
  | uncounted(season: cli.File)                // print the entries that weren't counted, as CSV
  | marks(season: cli.File, subscriber: Text)  // print how a subscriber's entries were marked

data Lengths {
  leaders: report.RowCount = 10,  // list the standings down to this rank
  wrong: report.RowCount = 3,     // list this many wrong answers to each clue
}

Options is cli.Cli { contest as "--contest NAME", command as "COMMAND" }
Lengths is cli.Cli

fn output(options: Options) -> Text {
  match options.command {
    :report(season, lengths) => {
      results = folder.judge(season.path(), options.contest)
      report.full_report(results, lengths.leaders, lengths.wrong)
    }
    :winners(season) => winners.as_csv(folder.judge(season.path(), options.contest).outcome())
    :uncounted(season) => uncounted.as_csv(folder.judge(season.path(), options.contest).week)
    :marks(season, subscriber) => {
      mark_sheet.for_subscriber(folder.judge(season.path(), options.contest), subscriber)
    }
  }
}

fn main() -> u8 {
  options = cli.read<Options>("puzzle") catch e { return cli.report(e) }
  text = output(options) catch e {
    message = match e {
      BadInput(bad) => bad.message
      io.Error(unreadable) => unreadable.unquoted()
    }

    return io.report(1, "puzzle: {system.unquoted_line(message)}")
  }

  io.write_stdout(text) catch e { return io.report(3, "puzzle: the output is incomplete: {e}") }
  0
}
