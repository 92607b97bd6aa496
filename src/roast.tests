import ./logger { Logger }

// The header takes 23 bytes, and each reading 14.
fn three_readings() -> Logger {
  var logger = Logger(["bean"])
  for second in 0..3 { logger.reading(u32(second * 1000), 0, i16(second)) }
  logger
}

fn messages(roast: Roast) -> List<Text> { roast.damage.map(damage => damage.message()) }

fn times(roast: Roast) -> List<Time> { roast.probes[0].series.readings.map(each => each.time) }

test "readings go to their probes, and the last time is the latest of anything" {
  var logger = Logger(["bean", "exhaust", "unplugged"])
  logger.reading(900, 1, 2100)
  logger.event(500, "charge")
  logger.reading(0, 0, -5)
  logger.end()

  roast = read(logger.bytes)
  expect roast.probes.map(probe => probe.series.readings)
    == [[Reading { time: 0, temperature: -5 }], [Reading { time: 900, temperature: 2100 }], []]
  expect roast.events == [Event { time: 500, label: "charge" }]
  expect roast.last_time() == 900 and roast.damage.is_empty()
}

test "a damaged size doesn't swallow the next record" {
  var logger = three_readings()
  logger.end()
  var bytes = copy logger.bytes
  bytes[23 + 2] = 21

  expect times(read(bytes)) == [1000, 2000]
  expect messages(read(bytes)) == ["skipped 14 bytes at offset 23: the checksum doesn't match"]
}

test "a log that stops in a record keeps the ones before it" {
  roast = read(three_readings().bytes[..52])
  expect times(roast) == [0, 1000]
  expect messages(roast) == [
    "skipped 1 byte at offset 51: the record runs past the end of the file",
    "there's no end record, so the log may be incomplete",
  ]
}

test "records that break a rule, disagree or follow the end are left out" {
  var logger = three_readings()
  logger.reading(2500, 1, 0)
  logger.reading(1000, 0, 99)
  logger.end()
  logger.reading(3000, 0, 0)

  expect times(read(logger.bytes)) == [0, 2000]
  expect messages(read(logger.bytes)) == [
    "skipped 14 bytes at offset 65: the reading is from a probe that the header doesn't list",
    "skipped 14 bytes at offset 100: the log has already ended",
    "skipped the readings of bean at 1.000 s: they disagree",
  ]
}

test "another batch that follows an unfinished log isn't mixed into it" {
  var next_batch = Logger(["bean"], batch_number: 8)
  next_batch.reading(500, 0, 99)
  next_batch.end()

  roast = read(three_readings().bytes + next_batch.bytes)
  expect times(roast) == [0, 1000, 2000]
  expect roast.damage == [:skipped(65, 109, :no_marker), :no_end]
}

test "a checksum that loses its last bytes doesn't swallow a record that begins with the same ones" {
  // At these times, the reading's checksum ends with that many of the event's first bytes.
  (time, lost) = each((254, 1), (55_381, 2), (9_746_263, 3))
  var logger = Logger(["bean"])
  logger.reading(u32(time), 0, 1900)
  logger.event(500, "first crack")
  logger.end()

  roast = read(logger.bytes[..37 - lost] + logger.bytes[37..])
  expect times(roast) == [u32(time)]
  expect roast.events == [Event { time: 500, label: "first crack" }]
  expect messages(roast)
    == ["bytes are missing at offset {37 - lost}: a record starts inside a checksum"]
}

test "the header's checksum doesn't swallow the first record either" {
  var logger = Logger(["bean"], batch_number: 97)  // This header's checksum ends with the marker.
  logger.reading(0, 0, 1900)
  logger.end()

  roast = read(logger.bytes[..22] + logger.bytes[23..])
  expect times(roast) == [0] and roast.damage == [:overlap(22)]
}

type Harm = flip(bit: Bit) | lose_byte | extra_byte(u8) | cut_off
type Bit = Int where 0 <= it < 8

// 0xfe is the marker, so these records are full of false starts.
fn write_entry(edit logger: Logger, number: Int) {
  time = u32(0xfefe_0000 + number * 0xfe)
  if number % 2 == 0 { logger.reading(time, 0, -258) } else { logger.event(time, "note {number}") }
}

test "harm to one record is reported, and loses only that record" (harm: Harm, place: u8) {
  victim = each(0..4)
  var whole = Logger(["bean"]), without_victim = Logger(["bean"]), start = 0, end = 0
  for number in 0..4 {
    if number == victim {
      start = whole.bytes.size
    } else {
      write_entry(edit without_victim, number)
    }

    write_entry(edit whole, number)
    if number == victim { end = whole.bytes.size }
  }

  whole.end()
  var bytes = copy whole.bytes
  position = start + Int(place) % (end - start)
  match harm {
    :flip(bit) => bytes[position] ^= u8(1) << bit
    :lose_byte => _ = bytes.remove(position)
    :extra_byte(byte) => bytes.insert(start + 4 + Int(place) % 3, byte)
    :cut_off => bytes.remove_range(max(position, start + 1), end)
  }

  (actual, expected) = (read(bytes), read(without_victim.bytes))
  expect actual.probes[0].series.readings == expected.probes[0].series.readings
  expect actual.events == expected.events
  expect actual.damage is [:skipped(from, to, _)]
    and from == start
    and to == end + bytes.size - whole.bytes.size
}

test "a log that's cut off anywhere is never taken for a whole one" {
  var logger = three_readings()
  logger.end()
  for size in 23..logger.bytes.size { expect read(logger.bytes[..size]).damage.has(:no_end) }
}
