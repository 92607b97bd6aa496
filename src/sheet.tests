import ./logger { Logger }

fn convert(logger: Logger, spacing: Spacing, max_gap: Span) -> Text {
  var output = List<u8>()
  write(roast.read(logger.bytes), spacing, max_gap, line => output.extend(line))
  output.into_text() else panic("the CSV is UTF-8")
}

test "probes with different rates share one timeline" {
  var logger = Logger(["bean", "exhaust"])
  for (time, tenths) in [(0, 1900), (1000, 1910), (2000, 1930), (5000, 1990)] {
    logger.reading(u32(time), 0, i16(tenths))
  }

  logger.reading(500, 1, 2200)
  logger.reading(2500, 1, 2240)
  logger.event(1234, "first crack")
  logger.event(5000, "drop")

  expect convert(logger, 1000, 2000) == """
    time_s,row,event,bean_c,bean_source,exhaust_c,exhaust_source
    0.000,regular,,190.0,measured,,
    1.000,regular,,191.0,measured,221.0,interpolated
    1.234,event,first crack,191.5,interpolated,221.5,interpolated
    2.000,regular,,193.0,measured,223.0,interpolated
    3.000,regular,,,,,
    4.000,regular,,,,,
    5.000,regular,drop,199.0,measured,,

    """
}

test "a log with no readings or events has only headings" {
  expect convert(Logger(["bean"]), 1000, 1000) == "time_s,row,event,bean_c,bean_source\n"
}

test "names and labels can't break a row or run as a formula" {
  var logger = Logger(["drum, rear", "=1+1"])
  logger.event(0, `gas "low", fan 3`)
  logger.event(0, "=2+2")
  expect csv.rows(convert(logger, 1000, 1000), ',') == [
    ["time_s", "row", "event", "drum, rear_c", "drum, rear_source", "'=1+1_c", "'=1+1_source"],
    ["0.000", "regular", `gas "low", fan 3`, "", "", "", ""],
    ["0.000", "event", "'=2+2", "", "", "", ""],
  ]
}

// With so few times, readings, events and regular rows often coincide.
type SmallTime = u32 where it <= 24
type SmallSpan = Int where 1 <= it <= 12
type Tenths = i16 where it >= -2731
type Entry = reading(SmallTime, is_second_probe: Bool, Tenths) | event(SmallTime)

// Works out a probe's two cells from SPEC.md and FORMAT.md, in a slow and obvious way.
fn model_cells(logged: [(Int, Int)], time: Int, max_gap: Int) -> List<Text> {
  agreed = logged.filter(a => logged.all(b => a.0 != b.0 or a.1 == b.1))
  if agreed.first_where(each => each.0 == time) is some((_, tenths)) {
    return [(F64(tenths) / 10).to_fixed(1), "measured"]
  }

  earlier = agreed.filter(each => each.0 < time)
  later = agreed.filter(each => each.0 > time)
  (t0, y0) = earlier.max_by(each => each.0) else return ["", ""]
  (t1, y1) = later.min_by(each => each.0) else return ["", ""]
  if t1 - t0 > max_gap { return ["", ""] }

  exact = F64(y0 * (t1 - time) + y1 * (time - t0)) / F64(t1 - t0)
  [((exact + 0.5).floor() / 10).to_fixed(1), "interpolated"]
}

test "matches a simple model" (entries: List<Entry>, spacing: SmallSpan, max_gap: SmallSpan) {
  var logger = Logger(["a", "b"]), events = List<(Int, Text)>()
  var logged = List.filled(2, List<(Int, Int)>())
  for number, entry in entries {
    match entry {
      :reading(time, is_second_probe, tenths) => {
        probe: u8 = if is_second_probe { 1 } else { 0 }
        logger.reading(time, probe, tenths)
        logged[probe].push((time, tenths))
      }
      :event(time) => {
        logger.event(time, "note {number}")
        events.push((time, "note {number}"))
      }
    }
  }

  var expected: List<List<Text>> = [
    ["time_s", "row", "event", "a_c", "a_source", "b_c", "b_source"],
  ]
  for time in 0..=24 {
    is_over = events.all(event => event.0 < time)
      and every later in time..=24 { logged.all(probe => model_cells(probe, later, 0)[1] == "") }
    if is_over { break }

    var labels = events.filter(event => event.0 == time).map(event => event.1)
    is_regular = time % spacing == 0
    if is_regular and labels.is_empty() { labels.push("") }
    for index, label in labels {
      kind = if is_regular and index == 0 { "regular" } else { "event" }
      first_cells: List<Text> = ["0.{time.zero_pad(3)}", kind, label]
      expected.push(first_cells + logged.flat_map(probe => model_cells(probe, time, max_gap)))
    }
  }

  expect csv.rows(convert(logger, spacing, max_gap), ',') == expected
}
