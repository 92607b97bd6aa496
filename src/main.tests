// These tests run the real main on a simulated machine.
import server/scenarios {
  CommandResult, check_all_or_nothing, check_concurrent, read_file, read_file_bytes, run_command,
  start_command, write_file,
}
import ./logger { Logger }

fn short_log() -> List<u8> {
  var logger = Logger(["bean"])
  logger.reading(0, 0, 1900)
  logger.event(1500, "first crack")
  logger.reading(2000, 0, 1920)
  logger.end()
  logger.bytes
}

const short_csv = """
  time_s,row,event,bean_c,bean_source
  0.000,regular,,190.0,measured
  1.000,regular,,191.0,interpolated
  1.500,event,first crack,191.5,interpolated
  2.000,regular,,192.0,measured

  """

fn with_tool(scene: fn()) {
  log = short_log()
  scenarios.run(main, autostart: false, files: [("log", log)], scene)
}

fn refusal(message: Str) -> CommandResult {
  CommandResult { exit_code: 2, stderr: "roastcsv: {message}\n" }
}

test "the CSV is printed, or saved to a file" with scenarios {
  with_tool(() => {
    expect run_command("log") == CommandResult { stdout: short_csv }
    expect run_command("log --out csv") == CommandResult {}
    expect read_file("csv") == short_csv
  })
}

test "the user picks the spacing and the longest silence" with scenarios {
  with_tool(() => {
    expect run_command("log --every 0.75s --max-gap 1999ms").stdout == """
      time_s,row,event,bean_c,bean_source
      0.000,regular,,190.0,measured
      0.750,regular,,,
      1.500,regular,first crack,,

      """
    expect run_command("log --max-gap 2s").stdout == short_csv
  })
}

// Whether the row at 1 s has an estimate, if the probe is silent from 0 s for this long.
fn is_bridged(silence_ms: u32, command: Str) -> Bool {
  var logger = Logger(["bean"])
  logger.reading(0, 0, 1900)
  logger.reading(silence_ms, 0, 1900)
  logger.end()
  write_file("log", logger.bytes)

  output = run_command(command).stdout
  row = output.lines()[2]
  if row == "1.000,regular,,," { return false }
  expect row == "1.000,regular,,190.0,interpolated"
  true
}

test "by default, the longest silence that's bridged is 5 s" with scenarios {
  with_tool(() => {
    expect is_bridged(5000, "log")
    expect not is_bridged(5001, "log")
  })
}

test "the longest silence is never rounded up, and 0 allows none" with scenarios {
  with_tool(() => {
    for gap in ["0s", "1999.001ms", "1999.9ms", "1999.999ms"] {
      expect not is_bridged(2000, "log --max-gap {gap}")
    }

    expect is_bridged(1999, "log -g 1999.001ms")
  })
}

test "a spacing or a silence that makes no sense is refused" with scenarios {
  with_tool(() => {
    for option in ["--every 0s", "--every 1500us", "--every -1s", "--every 5", "--max-gap -1s"] {
      refused = run_command("log {option}")
      expect refused.exit_code == 2 and refused.stdout == ""
      expect refused.stderr.contains(option.cut(' ').0)
    }
  })
}

test "damage is reported, and the rest is converted" with scenarios {
  with_tool(() => {
    var bytes = short_log()
    bytes[45] ^= 1  // This is in the event's label.
    write_file("log", bytes)
    expect run_command("log") == CommandResult {
      exit_code: 1,
      stdout: short_csv.replace("1.500,event,first crack,191.5,interpolated\n", ""),
      stderr: "roastcsv: log: skipped 22 bytes at offset 37: the checksum doesn't match\n",
    }
  })
}

test "however much damage there is, each piece is reported and the rest converted" with scenarios {
  with_tool(() => {
    var logger = Logger(["bean"]), reports = "", rows = "time_s,row,event,bean_c,bean_source\n"
    for second in 0..300 {
      reports.add("roastcsv: log: skipped 7 bytes at offset {logger.bytes.size}: ")
      reports.add("the record is of an unknown kind\n")
      logger.record('Q', [])
      logger.reading(u32(second * 1000), 0, 1900)
      rows.add("{second}.000,regular,,190.0,measured\n")
    }

    logger.end()
    write_file("log", logger.bytes)
    expect run_command("log") == CommandResult { exit_code: 1, stdout: rows, stderr: reports }
    expect run_command("log -o csv") == CommandResult { exit_code: 1, stderr: reports }
    expect read_file("csv") == rows
  })
}

test "a log that can't be read leaves the output file alone" with scenarios {
  with_tool(() => {
    write_file("csv", "earlier")
    expect run_command("missing -o csv") == refusal("\"missing\": no such file or folder")
    expect run_command("csv") == refusal("csv: it isn't a roast log")
    write_file("log", short_log()[..20])
    expect run_command("log -o csv") == refusal("log: its header is cut short")
    expect read_file("csv") == "earlier"
  })
}

test "each fault in a header has its own message" with scenarios {
  with_tool(() => {
    write_file("log", "ROASTLOG\u{2}")
    expect run_command("log")
      == refusal("log: it's a version 2 log, and only version 1 can be read")

    var bytes = short_log()
    bytes[9] ^= 1  // This is in the batch number.
    write_file("log", bytes)
    expect run_command("log") == refusal("log: its header is damaged: the checksum doesn't match")

    write_file("log", Logger(["\u{1b}[2J"]).bytes)
    expect run_command("log")
      == refusal("log: a probe's name is empty, isn't UTF-8 or has a control character")

    write_file("log", Logger(["bean", "bean"]).bytes)
    expect run_command("log") == refusal("log: two probes have the same name")
  })
}

test "the CSV can't replace the log" with scenarios {
  with_tool(() => {
    expect run_command("log -o ./log") == refusal("--out is the log itself")
    expect read_file_bytes("log") == short_log()
  })
}

test "a CSV that can't be saved is reported" with scenarios {
  with_tool(() => {
    failed = run_command("log -o nowhere/csv")
    expect failed.exit_code == 3 and failed.stderr.contains("couldn't write the CSV")
  })
}

test "whatever fails, the output file is the old one or the whole new one" with scenarios {
  with_tool(() => {
    write_file("csv", "earlier")
    check_all_or_nothing("log -o csv")
  })
}

test "two runs that save to one file act as if one ran after the other" with scenarios {
  with_tool(() => check_concurrent("log -o csv", "log -e 2s -o csv"))
}

test "a reader that goes away ends the tool with 141" with scenarios {
  with_tool(() => {
    process = start_command("log")
    process.close_output()
    expect process.wait_for_exit(1m) == 141
  })
}
