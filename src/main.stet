// roastcsv LOG [--every TIME] [--max-gap TIME] [--out FILE]
must only panic explicitly

import cli
import io
import system
import ./roast
import ./sheet

// Converts a binary roast log to CSV, with every probe on one timeline.
data Options {
  log: cli.File,
  every: RowSpacing = 1s,  // the time between regular rows, such as 250ms or 30s
  max_gap: MaxGap = 5s,    // leave cells empty between readings that are further apart than this
  out: cli.File?,          // write to this file instead of standard output
}

Options is cli.Cli {
  log as "LOG", every as "-e --every TIME", max_gap as "-g --max-gap TIME", out as "-o --out FILE"
}

// A log's clock counts milliseconds, so a row can't fall between two of them.
type RowSpacing = Duration
  where it >= 1ms and it.micros() % 1000 == 0,
    "has to be a whole number of milliseconds, and at least 1ms"

type MaxGap = Duration where it >= 0s, "can't be negative"

table Outcome | exit_code: u8 {
  converted   | 0
  damaged     | 1
  bad_input   | 2
  not_written | 3
}

// Prints the message on standard error, with any control characters escaped.
fn report(outcome: Outcome, message: Str) -> Outcome {
  Log.line("roastcsv: {system.unquoted_line(message)}")
  outcome
}

fn convert(options: Options) -> Outcome {
  log = options.log.path()
  out = options.out?.path()
  bytes = io.read(log) catch e { return report(:bad_input, "{e}") }
  if out is some(file) {
    is_log = io.is_same_file(log, file) catch e { return report(:not_written, "{e}") }
    if is_log { return report(:bad_input, "--out is the log itself") }
  }

  batch = roast.read(bytes) catch e { return report(:bad_input, "{options.log.text()}: {e}") }

  // Damage is reported first, so that it's still seen if the output is cut off, as by `head`.
  var outcome = Outcome.converted
  for damage in batch.damage {
    outcome = report(:damaged, "{options.log.text()}: {damage.message()}")
  }

  io.save_or_print(out, add => {
    sheet.write(batch, options.every.ms(), options.max_gap.ms(), add)
  }) catch e {
    return report(:not_written, "couldn't write the CSV: {e}")
  }

  outcome
}

fn main() -> u8 {
  options = cli.read<Options>("roastcsv") catch e { return cli.report(e) }
  convert(options).exit_code
}
