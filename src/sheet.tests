import ./logger { Logger }

fn convert(log: [u8], spacing: Spacing, max_gap: Span) -> Text {
  var output = List<u8>()
  write(roast.read(log), spacing, max_gap, line => output.extend(line))
  output.into_text() else panic("the CSV is UTF-8")
}

test "probes with different rates share one timeline" {
  var logger = Logger(["bean", "exhaust"])
  for (time, tenths) in [(0, 1900), (1000, 1910), (2000, 1930), (5000, 1990)] {
    logger.reading(u32(time), 0, i16(tenths))
  }

  logger.reading(500, 1, 2200)
  logger.reading(2500, 1, 2240)
  logger.event(1234, "first crack")
  logger.event(5000, "drop")

  expect convert(logger.bytes, 1000, 2000) == """
    time_s,row,event,bean_c,bean_source,exhaust_c,exhaust_source
    0.000,regular,,190.0,measured,,
    1.000,regular,,191.0,measured,221.0,interpolated
    1.234,event,first crack,191.5,interpolated,221.5,interpolated
    2.000,regular,,193.0,measured,223.0,interpolated
    3.000,regular,,,,,
    4.000,regular,,,,,
    5.000,regular,drop,199.0,measured,,

    """
}

test "a log with no readings or events has only headings" {
  expect convert(Logger(["bean"]).bytes, 1000, 1000) == "time_s,row,event,bean_c,bean_source\n"
}

test "names and labels can't break a row or run as a formula" {
  var logger = Logger(["drum, rear", "=1+1"])
  logger.event(0, `gas "low", fan 3`)
  logger.event(0, "=2+2")
  expect csv.rows(convert(logger.bytes, 1000, 1000), ',') == [
    ["time_s", "row", "event", "drum, rear_c", "drum, rear_source", "'=1+1_c", "'=1+1_source"],
    ["0.000", "regular", `gas "low", fan 3`, "", "", "", ""],
    ["0.000", "event", "'=2+2", "", "", "", ""],
  ]
}

// With so few times, readings, events and regular rows often coincide.
type SmallTime = u32 where it <= 24
type SmallSpan = Int where 1 <= it <= 12
type Tenths = i16 where it >= -2731
type Entry = reading(SmallTime, is_second_probe: Bool, Tenths) | event(SmallTime)

// Works out a probe's two cells from SPEC.md and FORMAT.md, in a slow and obvious way.
fn model_cells(logged: [(Int, Int)], time: Int, max_gap: Int) -> List<Text> {
  agreed = logged.filter(a => logged.all(b => a.0 != b.0 or a.1 == b.1))
  if agreed.first_where(each => each.0 == time) is some((_, tenths)) {
    return [(F64(tenths) / 10).to_fixed(1), "measured"]
  }

  earlier = agreed.filter(each => each.0 < time)
  later = agreed.filter(each => each.0 > time)
  (t0, y0) = earlier.max_by(each => each.0) else return ["", ""]
  (t1, y1) = later.min_by(each => each.0) else return ["", ""]
  if t1 - t0 > max_gap { return ["", ""] }

  exact = F64(y0 * (t1 - time) + y1 * (time - t0)) / F64(t1 - t0)
  [((exact + 0.5).floor() / 10).to_fixed(1), "interpolated"]
}

test "matches a simple model" (entries: List<Entry>, spacing: SmallSpan, max_gap: SmallSpan) {
  var logger = Logger(["a", "b"]), events = List<(Int, Text)>()
  var logged = List.filled(2, List<(Int, Int)>())
  for number, entry in entries {
    match entry {
      :reading(time, is_second_probe, tenths) => {
        probe: u8 = if is_second_probe { 1 } else { 0 }
        logger.reading(time, probe, tenths)
        logged[probe].push((time, tenths))
      }
      :event(time) => {
        logger.event(time, "note {number}")
        events.push((time, "note {number}"))
      }
    }
  }

  var expected: List<List<Text>> = [
    ["time_s", "row", "event", "a_c", "a_source", "b_c", "b_source"],
  ]
  for time in 0..=24 {
    is_over = events.all(event => event.0 < time)
      and every later in time..=24 { logged.all(probe => model_cells(probe, later, 0)[1] == "") }
    if is_over { break }

    var labels = events.filter(event => event.0 == time).map(event => event.1)
    is_regular = time % spacing == 0
    if is_regular and labels.is_empty() { labels.push("") }
    for index, label in labels {
      kind = if is_regular and index == 0 { "regular" } else { "event" }
      first_cells: List<Text> = ["0.{time.zero_pad(3)}", kind, label]
      expected.push(first_cells + logged.flat_map(probe => model_cells(probe, time, max_gap)))
    }
  }

  expect csv.rows(convert(logger.bytes, spacing, max_gap), ',') == expected
}

// A time or a span is so many ticks and a nudge, so things still coincide, or miss by 1 ms, at
// every scale. 24 of the longest ticks and the largest nudge make the latest time that a log can
// hold.
table Tick    | ms: Int {
  millisecond | 1
  second      | 1000
  minute      | 60_000
  longest     | 178_956_970
}

table Nudge | ms: Int {
  zero      | 0
  smallest  | 1
  largest   | 15
}

table LabelPart | text: Str {
  word          | "first crack"
  comma         | ","
  quote         | "\""
  apostrophe    | "'"
  space         | " "
  formula       | "=1+1"
  minus         | "-"
  accent        | "é"
  emoji         | "🔥"
}

type Label = List<LabelPart> where 1 <= it.size <= 4
type ProbeNumber = u8 where it < 3
type Content = reading(ProbeNumber, Tenths) | event(Label)

// What happens to a record on its way into the file.
type Fault = flipped(place: u8, Bit) | cut_off(place: u8) | blanked | other_batch | unknown_kind
type Bit = Int where 0 <= it < 8

data Logged { ticks: SmallTime, nudge: Nudge, content: Content, fault: Fault? }

fn Logged.time(self, tick: Tick) -> Int { Int(@ticks) * tick.ms + @nudge.ms }

fn three_probes(batch_number: u32 = 7) -> Logger { Logger(["a", "b, rear", "é"], batch_number) }

fn Logged.bytes(self, tick: Tick) -> List<u8> {
  var logger = if @fault is some(:other_batch) { three_probes(8) } else { three_probes() }
  start = logger.bytes.size
  time = u32(@time(tick))
  match @content {
    _ if @fault is some(:unknown_kind) => logger.record('Q', time.le_bytes())
    :reading(probe, tenths) => logger.reading(time, probe, tenths)
    :event(label) => logger.event(time, label_text(label))
  }

  var bytes = copy logger.bytes[start..]
  match @fault {
    some(:flipped(place, bit)) => bytes[Int(place) % bytes.size] ^= u8(1) << bit
    some(:cut_off(place)) => bytes.truncate(1 + Int(place) % (bytes.size - 1))
    some(:blanked) => bytes = List.filled(bytes.size, 0)
    some(:other_batch) | some(:unknown_kind) | none => {}
  }

  bytes
}

fn label_text(label: Label) -> Text { label.map(part => part.text).join("") }

fn disagree(a: Logged, b: Logged, tick: Tick) -> Bool {
  (:reading(a_probe, a_tenths), :reading(b_probe, b_tenths)) =
    (a.content, b.content) else return false
  a_probe == b_probe and a.time(tick) == b.time(tick) and a_tenths != b_tenths
}

// The rows below the headings, worked out from the records that survived.
fn model_rows(kept: [Logged], tick: Tick, spacing: Int, max_gap: Int) -> List<List<Text>> {
  var events = List<(Int, Text)>(), logged = List.filled(3, List<(Int, Int)>())
  for record in kept {
    match record.content {
      :reading(probe, tenths) => logged[probe].push((record.time(tick), tenths))
      :event(label) => events.push((record.time(tick), label_text(label)))
    }
  }

  var times = events.map(event => event.0), rows = List<List<Text>>()
  measured_times = kept
    .map(record => record.time(tick))
    .filter(time => logged.any(probe => model_cells(probe, time, 0)[1] != ""))
  end = (times + measured_times).max() else return []
  for number in 0..=end / spacing { times.push(number * spacing) }

  for time in Set.of(times).keys().sorted() {
    var labels = events.filter(event => event.0 == time).map(event => event.1)
    if labels.is_empty() { labels.push("") }
    for index, label in labels {
      kind = if time % spacing == 0 and index == 0 { "regular" } else { "event" }
      first_cells: List<Text> = ["{time / 1000}.{(time % 1000).zero_pad(3)}", kind, label]
      rows.push(first_cells + logged.flat_map(probe => model_cells(probe, time, max_gap)))
    }
  }

  rows
}

test "matches the model at any scale, with awkward labels and damaged bytes" (
  records: List<Logged>,
  step: (SmallSpan, Nudge),
  gap: (SmallTime, Nudge),
) {
  tick = each(Tick.all)
  spacing = step.0 * tick.ms + step.1.ms
  max_gap = Int(gap.0) * tick.ms + gap.1.ms

  var empty = three_probes()
  var bytes = copy empty.bytes, starts = List<Int>()
  for record in records {
    starts.push(bytes.size)
    bytes.extend(record.bytes(tick))
  }

  empty.end()
  bytes.extend(empty.bytes.last_items(7))

  // A record that's cut off still survives if the bytes that follow are the ones that it lost.
  var kept = List<Logged>()
  for i, record in records {
    if bytes[starts[i]..].starts_with(Logged { ..record, fault: none }.bytes(tick)) {
      kept.push(record)
    }
  }

  rows = csv.rows(convert(bytes, spacing, max_gap), ',')
  expect rows[1..].map(row => row.map(cell => csv.unescape_formula(cell)))
    == model_rows(kept, tick, spacing, max_gap)

  is_sound = records.all(a => a.fault is none and not records.any(b => disagree(a, b, tick)))
  expect roast.read(bytes).damage.is_empty() == is_sound
}
