// One probe's readings, and what can be said about its temperature at any time.
import ./units { Span, Temperature, Time }

pub data Reading { time: Time, temperature: Temperature }

pub type Series { pub readonly readings: List<Reading> }
  claim is_in_order(@readings)

pub type Value = measured(Temperature) | interpolated(Temperature) | unknown

spec fn is_in_order(readings: [Reading]) -> Bool {
  every later in 0..readings.size {
    every earlier in 0..later { readings[earlier].time < readings[later].time }
  }
}

// Takes a probe's readings in any order. A reading that's repeated counts once. If the readings for
// one time disagree, there's no telling which is right, so all of them are left out, and that time
// is listed in the second result.
pub fn Series.from_readings(readings: [Reading]) -> (Series, List<Time>) {
  claim every reading in result.0.readings {
    readings.has(reading) and not is_disputed(reading, readings)
  }

  claim every reading in readings {
    if is_disputed(reading, readings) {
      result.1.has(reading.time)
    } else {
      result.0.readings.has(reading)
    }
  }

  // Sound readings are never called damaged: a time is listed only if it's disputed, and only once.
  claim every time in result.1 {
    readings.any(reading => reading.time == time and is_disputed(reading, readings))
  }

  claim every i in 1..result.1.size { result.1[i - 1] < result.1[i] }

  var sorted = copy readings
  sorted.sort_by_int(reading => reading.time)

  var kept = List<Reading>(), disputed = List<Time>(), start: Size = 0
  while start < sorted.size {
    invariant every i in 0..start {
      if is_disputed(sorted[i], sorted) {
        disputed.has(sorted[i].time)
      } else {
        kept.has(sorted[i])
      }
    }

    invariant every i in 0..start {
      every j in start..sorted.size { sorted[i].time < sorted[j].time }
    }

    first = sorted[start]
    end = sorted.partition_point(reading => reading.time <= first.time)
    if sorted[start..end].all(reading => reading == first) {
      kept.push(first)
    } else {
      disputed.push(first.time)
    }

    start = end
  }

  (Series { readings: kept }, disputed)
}

pub spec fn is_disputed(reading: Reading, readings: [Reading]) -> Bool {
  readings.any(other => other.time == reading.time and other.temperature != reading.temperature)
}

// `max_gap` is the longest time between two readings that an estimate may bridge.
pub fn Series.value_at(self, time: Time, max_gap: Span) -> Value {
  // A value is called measured exactly when the probe read it at this time.
  claim (result is :measured(_)) == @readings.any(reading => reading.time == time)
  claim if result is :measured(temperature) { @readings.has(Reading { time, temperature }) }

  // Between two readings, there's an estimate on the line that joins them, or else a long silence.
  claim every i in 1..@readings.size {
    (before, after) = (@readings[i - 1], @readings[i])
    if before.time < time < after.time {
      if after.time - before.time <= max_gap {
        result is :interpolated(estimate) and is_on_line(before, after, time, estimate)
      } else {
        result is :unknown
      }
    }
  }

  // Nothing is made up: an estimate has a real reading close by on each side.
  claim if result is :interpolated(_) {
    @readings.any(reading => 0 < time - reading.time < max_gap)
      and @readings.any(reading => 0 < reading.time - time < max_gap)
  }

  next = @readings.partition_point(reading => reading.time < time)
  after = @readings.get(next) else return :unknown
  if after.time == time { return :measured(after.temperature) }

  before = @readings.get(next - 1) else return :unknown
  if after.time - before.time > max_gap { return :unknown }
  :interpolated(interpolate(before, after, time))
}

// Whether the estimate is the tenth of a degree that's nearest to the line between the readings, or
// the warmer one if two are as near.
spec fn is_on_line(before: Reading, after: Reading, time: Int, estimate: Int) -> Bool {
  gap = after.time - before.time
  line_times_gap =
    before.temperature * (after.time - time) + after.temperature * (time - before.time)
  -gap < 2 * (estimate * gap - line_times_gap) <= gap
}

// Rounds to the nearest tenth of a degree, and a tie to the warmer one.
fn interpolate(before: Reading, after: Reading, time: Time) -> Temperature {
  require before.time < time < after.time
  claim is_on_line(before, after, time, result)

  // An estimate never shows a spike or a dip that the probe didn't see.
  claim min(before.temperature, after.temperature) <= result
  claim result <= max(before.temperature, after.temperature)

  gap = Int(after.time - before.time)
  elapsed = Int(time - before.time)
  rise = Int(after.temperature) - before.temperature
  Temperature(before.temperature + (2 * rise * elapsed + gap).floor_div(2 * gap))
}
