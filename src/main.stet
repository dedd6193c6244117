// shares [--on DAY] [FILE]
//
// Reads a property's deeds from the file or from standard input, and prints who owns it now,
// or who did on a given day.
import cli
import io
import system
import time
import ./findings
import ./parse
import ./report

// Follows the undivided shares in a property through its deeds, which are written like this:
//
// 1898-03-01 the whole belongs to Anna  [Land register]
// 1921-06-14 Anna sells 1/8 of the whole to Bert
// 1934-09-02 Anna sells ? of her share to Carl
// 1961-05-30 Carl holds 1/4 of the whole
//
// README.md shows how to divide a share among heirs and family branches, and how to record a
// ruling. Exits with 1 if anything is flagged, and with 2 if the deeds can't be read.
data Options {
  file: cli.FileOrDash?,
  on: Text?,  // give the owners at the end of this day
}

Options is cli.Cli { file as "FILE", on as "--on YYYY-MM-DD" }

const flagged: u8 = 1
const bad_input: u8 = 2
const output_lost: u8 = 3

fn complain(exit_code: u8, message: Str) -> u8 {
  io.report(exit_code, "shares: {system.unquoted_line(message)}")
}

fn main() -> u8 {
  options = cli.read<Options>("shares") catch e { return cli.report(e) }
  var day: time.Date? = none
  if options.on is some(written) {
    day = time.Date.parse(written)
      else return complain(bad_input, "--on needs a date such as 1921-06-14, and not \"{written}\"")
  }

  input = io.reader_or_stdin(options.file?.path()).read_all() catch e {
    return complain(bad_input, "{e}")
  }

  text = input.utf8() else return complain(bad_input, "the deeds aren't saved as UTF-8")
  deeds = parse.parse(text) catch mistake {
    return complain(bad_input, "line {mistake.line}: {mistake.message}")
  }

  opening = deeds.entries[0].date
  if day is some(asked) and asked < opening {
    return complain(bad_input, "\"{asked}\" is before the opening, on {opening}")
  }

  found = findings.examine(deeds, day)
  io.with_stdout(add => add(report.write(found))) catch e {
    return complain(output_lost, "the report is incomplete: {e.text()}")
  }

  if found.flags.is_empty() { 0 } else { flagged }
}
