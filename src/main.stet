// roastcsv LOG [--every TIME] [--max-gap TIME] [--out FILE]
must only panic explicitly

import cli
import io
import system
import ./roast
import ./sheet

// Apart from the help and mistakes in the options, all output goes through `convert`, whose claims
// keep it out of the log.
claim never uses files except [files.read, io.save_or_print]
claim never uses Stdout except [io.save_or_print, cli.read, cli.report]
claim never uses Console except [io.save_or_print, cli.read, cli.report]
claim never uses Log except [report, cli.report]
claim never uses io.save_or_print except [convert]
claim never uses report except [convert]

// Converts a binary roast log to CSV, with every probe on one timeline.
data Options {
  log: cli.File,
  every: RowSpacing = 1s,  // the time between regular rows, such as 250ms or 30s
  max_gap: MaxGap = 5s,    // leave cells empty between readings that are further apart than this
  out: cli.File?,          // write to this file instead of standard output
}

Options is cli.Cli {
  log as "LOG", every as "-e --every TIME", max_gap as "-g --max-gap TIME", out as "-o --out FILE"
}

// A log's clock counts milliseconds, so a row can't fall between two of them.
type RowSpacing = Duration
  where it >= 1ms and it.micros() % 1000 == 0,
    "has to be a whole number of milliseconds, and at least 1ms"

type MaxGap = Duration where it >= 0s, "can't be negative"

table Outcome | exit_code: u8 {
  converted   | 0
  damaged     | 1
  bad_input   | 2
  not_written | 3
}

// Prints the message on standard error, with any control characters escaped.
fn report(outcome: Outcome, message: Str) -> Outcome {
  Log.line("roastcsv: {system.unquoted_line(message)}")
  outcome
}

fn convert(options: Options) -> Outcome {
  // The CSV goes nowhere until the system has said that it won't change the log.
  claim before io.save_or_print(target, _) {
    if target is some(file) {
      io.is_same_file(options.log.path(), file) returned false
    } else {
      is_known_to_spare(options.log.path(), standard_output())
    }
  }

  // Nor does a message, unless the system was asked and couldn't say.
  claim before report(_, _) {
    is_known_to_spare(options.log.path(), standard_error())
      or io.is_same_file(options.log.path(), standard_error()) failed
      or io.stat(options.log.path()) failed
  }

  // What's converted is the log that the user named.
  claim before roast.read(given) {
    any io.read(path, _) returned contents { path == options.log.path() and contents == given }
  }

  // The spacing is exact, and a silence of whole milliseconds is bridged just if the user allows
  // it.
  claim before sheet.write(given, spacing, max_gap, _) {
    (last roast.read returned found and identical(found, given))
      and spacing * 1000 == options.every.micros()
      and max_gap * 1000 <= options.max_gap.micros() < (max_gap + 1) * 1000
  }

  // Each piece of damage gets a report before the CSV is begun, and decides the outcome.
  claim before io.save_or_print(_, _) {
    last roast.read returned found and report.calls.size == found.damage.size
  }

  // The reports are of those pieces, in order.
  claim before report(outcome, message) {
    if outcome is :damaged {
      last roast.read returned found
        and found.damage.get(report.calls.size) is some(damage)
        and message.ends_with(damage.message())
    }
  }

  claim (result is :converted | :damaged) == (io.save_or_print returned _)
  claim if result is :converted | :damaged {
    last roast.read returned found and found.damage.is_empty() == (result is :converted)
  }

  // However damaged or empty a log is, a run only gives up for a cause that README.md lists.
  claim if result is :bad_input | :not_written {
    io.is_same_file returned true
      or io.is_same_file failed
      or io.stat failed
      or io.read failed
      or roast.read failed
      or io.save_or_print failed
  }

  log = options.log.path()
  out = options.out?.path()

  // If standard error is the log, even saying so would change it.
  is_muted = prints_into(log, standard_error()) catch e { return report(:bad_input, "{e}") }
  if is_muted { return :bad_input }

  if out is some(file) {
    is_log = io.is_same_file(log, file) catch e { return report(:not_written, "{e}") }
    if is_log { return report(:bad_input, "--out is the log itself") }
  } else {
    is_log = prints_into(log, standard_output()) catch e { return report(:not_written, "{e}") }
    if is_log {
      return report(:bad_input, "standard output is the log itself")
    }
  }

  bytes = io.read(log) catch e { return report(:bad_input, "{e}") }
  batch = roast.read(bytes) catch e { return report(:bad_input, "{options.log.text()}: {e}") }

  // Damage is reported first, so that it's still seen if the output is cut off, as by `head`.
  var outcome = Outcome.converted
  for reported, damage in batch.damage {
    invariant outcome == if reported == 0 { Outcome.converted } else { Outcome.damaged }

    outcome = report(:damaged, "{options.log.text()}: {damage.message()}")
  }

  io.save_or_print(out, add => {
    claim if succeeds { sheet.write returned _ and sheet.write.calls.size == 1 }

    sheet.write(batch, options.every.ms(), options.max_gap.ms(), add)
  }) catch e {
    return report(:not_written, "couldn't write the CSV: {e}")
  }

  outcome
}

fn standard_output() -> Path { "/dev/stdout" }
fn standard_error() -> Path { "/dev/stderr" }

// Printing doesn't change a socket or a terminal, so one that's named as the log still gets
// messages.
fn prints_into(log: Path, stream: Path) -> Bool {
  io.is_same_file(log, stream) and io.stat(log)?.kind is not some(:socket | :char_device)
}

// Whether the system has said that the stream isn't the log, or that the log is a socket or a
// terminal, which doesn't store what's written to it.
spec fn is_known_to_spare(log: Path, stream: Path) -> Bool {
  io.is_same_file(log, stream) returned false or any io.stat(path) returned found {
    path == log and found?.kind is some(:socket | :char_device)
  }
}

fn main() -> u8 {
  options = cli.read<Options>("roastcsv") catch e { return cli.report(e) }
  convert(options).exit_code
}
