// Reads a whole log, keeping what's intact and listing what isn't.
import ./header { Header }
import ./layout
import ./records
import ./series { Reading, Series, is_disputed }
import ./timeline { Event }
import ./units { Time, seconds_text }

pub data Probe { name: Text, series: Series }

pub data Roast { probes: List<Probe>, events: List<Event>, damage: List<Damage> }

pub type Damage =
  | skipped(start: Size, end: Size, records.Problem)
  | overlap(start: Size)
  | after_end(start: Size, end: Size)
  | no_end
  | disputed(probe_name: Text, Time)

pub fn Damage.message(self) -> Text {
  match self {
    :skipped(start, end, problem) => "skipped {byte_range_text(start, end)}: {problem.message}"
    :overlap(start) => "bytes are missing at offset {start}: a record starts inside a checksum"
    :after_end(start, end) => "skipped {byte_range_text(start, end)}: the log has already ended"
    :no_end => "there's no end record, so the log may be incomplete"
    :disputed(probe_name, time) =>
      "skipped the readings of {probe_name} at {seconds_text(time)} s: they disagree"
  }
}

fn byte_range_text(start: Size, end: Size) -> Text {
  "{(end - start).with_noun("byte", "bytes")} at offset {start}"
}

pub fn read(log: [u8]) -> Roast fails header.Problem {
  claim succeeds == (header.read(log) succeeds)
  claim if succeeds and header.read(log) returns head { has_what_was_logged(result, log, head) }
  claim if succeeds and header.read(log) returns head {
    reports_all_losses(result.damage, log, head)
  }

  claim if succeeds and header.read(log) returns head {
    result.damage.is_empty() == layout.is_sound(log, head)
  }

  // Nothing good is said to be lost, even in a log that has other damage.
  claim if succeeds and header.read(log) returns head {
    every damage in result.damage { is_justified(damage, log, head) }
  }

  head = header.read(log)
  Contents { readings, events, damage: record_damage } = take read_records(log, head)

  var probes = List<Probe>(), damage = record_damage
  for number, name in head.probe_names {
    invariant probes.map(probe => probe.name) == head.probe_names[..number]
    invariant every i, probe in probes { has_undisputed(probe.series, readings[i]) }
    invariant reports_unused_bytes(damage, log, head)
    invariant every i in 0..number { reports_disputes(damage, head.probe_names[i], readings[i]) }
    invariant every listed in damage { is_justified(listed, log, head) }
    invariant damage.is_empty()
      == (layout.is_sound_from(log, head, head.size)
        and every i in 0..number { layout.all_agree(readings[i]) })

    (series, disputed_times) = Series.from_readings(readings[number])
    probes.push(Probe { name, series })
    for time in disputed_times { damage.push(:disputed(name, time)) }
  }

  Roast { probes, events, damage }
}

// Whether it has the log's events, and under each probe's name just that probe's undisputed
// readings.
pub spec fn has_what_was_logged(roast: Roast, log: [u8], head: Header) -> Bool {
  roast.events == layout.events(log, head)
    and roast.probes.map(probe => probe.name) == head.probe_names
    and every number, probe in roast.probes {
      has_undisputed(probe.series, layout.readings(log, head, number))
    }
}

spec fn has_undisputed(kept: Series, logged: [Reading]) -> Bool {
  every reading: Reading {
    kept.readings.has(reading) == (logged.has(reading) and not is_disputed(reading, logged))
  }
}

spec fn reports_all_losses(reports: [Damage], log: [u8], head: Header) -> Bool {
  reports_unused_bytes(reports, log, head) and every number, name in head.probe_names {
    reports_disputes(reports, name, layout.readings(log, head, number))
  }
}

spec fn reports_disputes(reports: [Damage], probe_name: Text, logged: [Reading]) -> Bool {
  every reading in logged {
    if is_disputed(reading, logged) { reports.has(:disputed(probe_name, reading.time)) }
  }
}

// The time of the latest reading or event, if there is any.
pub fn Roast.last_time(self) -> Time? {
  claim (result is none) == @is_empty()
  claim if result is some(time) { @ends_at(time) }

  reading_times = @probes.filter_map(probe => probe.series.readings.last()?.time)
  (reading_times + @events.map(event => event.time)).max()
}

pub spec fn Roast.is_empty(self) -> Bool {
  @events.is_empty() and @probes.all(probe => probe.series.readings.is_empty())
}

pub spec fn Roast.ends_at(self, end: Time) -> Bool { @reaches(end) and not @reaches(end + 1) }

// Whether there's a reading or an event at this time or later.
spec fn Roast.reaches(self, time: Int) -> Bool {
  @events.any(event => event.time >= time)
    or @probes.any(probe => probe.series.readings.any(reading => reading.time >= time))
}

// What the records hold, in the file's order. There's a list of readings for each probe.
type Contents { readings: List<List<Reading>>, events: List<Event> = [], damage: List<Damage> = [] }

fn read_records(log: [u8], head: Header) -> Contents {
  require head.size >= records.checksum_size
  claim terminates
  claim result.readings.size == head.probe_names.size

  // The readings and events are those of the log's intact records: all of them, and no others.
  claim result.events == layout.events(log, head)
  claim every probe, readings in result.readings { readings == layout.readings(log, head, probe) }

  claim reports_unused_bytes(result.damage, log, head)

  // There's a report exactly when the log isn't sound, and nothing good is said to be skipped.
  claim result.damage.is_empty() == layout.is_sound_from(log, head, head.size)
  claim result.damage.has(:no_end) == not layout.has_end(log, head, layout.starts(log, head))
  claim every damage in result.damage { is_justified(damage, log, head) }
  claim every damage in result.damage { damage is not :disputed(_, _) }

  probe_count = head.probe_names.size
  var contents = Contents { readings: List.filled(probe_count, List<Reading>()) }
  var position = head.size
  spec var done: List<Int> = []  // Where the intact records so far start.
  while position < log.size {
    invariant layout.starts(log, head)
      == done + layout.starts_from(log, head, layout.search_start(log, head, position))
    invariant contents.events == layout.events_at(log, head, done)
    invariant every probe, readings in contents.readings {
      readings == layout.readings_at(log, head, done, probe)
    }

    invariant every offset in head.size..position {
      layout.is_used(log, head, done, offset) or is_reported(contents.damage, offset)
    }

    invariant layout.is_sound_from(log, head, head.size)
      == (contents.damage.is_empty() and layout.is_sound_from(log, head, position))
    invariant not contents.damage.has(:no_end) and not layout.has_end(log, head, done)
    invariant every damage in contents.damage { is_justified(damage, log, head) }

    // A step back is followed by a whole record, which is longer.
    decreases log.size
      - position
      + if records.is_intact(log, position, head.checksum) { 0 } else { 5 }

    start = position
    frame = records.frame_at(log, start, head.checksum) catch problem {
      // A checksum that has lost its last bytes still matches if the next record begins with the
      // same ones. So the search starts at the checksum that was just read.
      position = records.next_intact(log, start - records.checksum_size, head.checksum)
      proof layout.damage_has_no_starts(log, head, start - 4, position)
      contents.damage.push(
        if position < start { :overlap(position) } else { :skipped(start, position, problem) }
      )
      continue
    }

    position = frame.end
    spec done = done + [start]
    record = frame.decode(probe_count) catch problem {
      contents.damage.push(:skipped(start, position, problem))
      continue
    }

    match record {
      :reading(probe, reading) => contents.readings[probe].push(reading)
      :event(event) => contents.events.push(event)
      :end => {
        if position < log.size { contents.damage.push(:after_end(position, log.size)) }
        return contents
      }
    }
  }

  contents.damage.push(:no_end)
  contents
}

// Whether each byte after the header is either part of a valid record, or reported as skipped.
spec fn reports_unused_bytes(reports: [Damage], log: [u8], head: Header) -> Bool {
  every offset in head.size..log.size {
    layout.is_used(log, head, layout.starts(log, head), offset) or is_reported(reports, offset)
  }
}

spec fn is_reported(reports: [Damage], offset: Int) -> Bool {
  any damage in reports {
    damage is :skipped(start, end, _) | :after_end(start, end) and start <= offset < end
  }
}

spec fn is_justified(damage: Damage, log: [u8], head: Header) -> Bool {
  match damage {
    :skipped(start, end, _) => start < end <= log.size and layout.is_unusable(log, head, start, end)
    :overlap(start) => records.is_intact(log, start, head.checksum)
    :after_end(start, end) =>
      start < end and end == log.size and layout.record_at(log, head, start - 7) is some(:end)
    :no_end => not layout.has_end(log, head, layout.starts(log, head))
    :disputed(probe_name, time) => any number, name in head.probe_names {
      logged = layout.readings(log, head, number)
      name == probe_name
        and logged.any(reading => reading.time == time and is_disputed(reading, logged))
    }
  }
}
