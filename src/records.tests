import ./logger { Logger }

// Reads back the one record that `write` adds to a log of two probes.
fn written_by(write: fn(edit Logger)) -> Record {
  var logger = Logger(["bean", "exhaust"])
  start = logger.bytes.size
  write(edit logger)
  frame = frame_at(logger.bytes, start, logger.header_checksum)
  expect frame.end == logger.bytes.size
  frame.decode(2)
}

test "a reading reads back as it was written" (time: u32, tenths: i16) {
  if tenths >= -2731 {
    expect written_by(log => log.reading(time, 1, tenths))
      == :reading(1, Reading { time, temperature: tenths })
  } else {
    expect written_by(log => log.reading(time, 1, tenths)) fails :too_cold
  }
}

test "an event reads back as it was written" (time: u32) {
  label = each("x", "first crack", "é".repeat(125) + "x")
  expect written_by(log => log.event(time, label)) == :event(Event { time, label })
}

test "a record that breaks the format is refused, though its checksum is right" {
  expect written_by(log => log.end()) == :end
  expect written_by(log => log.record('Z', [0])) fails :wrong_size
  expect written_by(log => log.record('R', List.filled(each(6, 8), 0))) fails :wrong_size
  expect written_by(log => log.record('E', [0, 0, 0])) fails :wrong_size
  expect written_by(log => log.record('Q', [])) fails :unknown_kind
  expect written_by(log => log.reading(0, 2, 0)) fails :unknown_probe
  expect written_by(log => log.reading(0, 0, -2732)) fails :too_cold
  expect written_by(log => log.event(0, "")) fails :bad_label
}

test "a label with a control character is refused" {
  label = each("\u{1b}[2J", "a\u{1f}", "a\u{7f}")
  expect written_by(log => log.event(0, label)) fails :bad_label
}

test "a record from another batch is refused" {
  var other = Logger(["bean"], batch_number: 1)
  start = other.bytes.size
  other.end()
  expect frame_at(
    other.bytes,
    start,
    Logger(["bean"], batch_number: 2).header_checksum,
  ) fails :bad_checksum
}
