// What a whole log holds according to FORMAT.md. Only claims use this, so it's slow and plain.
import ./header { Header }
import ./records { Record, is_intact, record_end }
import ./series { Reading, is_disputed }
import ./timeline { Event }

// The record that starts here, if it's intact and breaks no rule.
pub spec fn record_at(log: [u8], head: Header, start: Int) -> Record? {
  if not is_intact(log, start, head.checksum) { return none }
  records.meaning(log[start + 1], log[start + 3..record_end(log, start) - 4], head.probe_names.size)
}

// Where the log's intact records start, up to and including its end record.
pub spec fn starts(log: [u8], head: Header) -> [Int] {
  starts_from(log, head, search_start(log, head, head.size))
}

pub spec fn starts_from(log: [u8], head: Header, position: Int) -> [Int] {
  decreases log.size - position

  if position >= log.size { return [] }
  if not is_intact(log, position, head.checksum) { return starts_from(log, head, position + 1) }
  if record_at(log, head, position) is some(:end) { return [position] }
  [position] + starts_from(log, head, search_start(log, head, record_end(log, position)))
}

// The next record is due at `end`, just after a checksum. If it isn't there, it may start inside
// that checksum.
pub spec fn search_start(log: [u8], head: Header, end: Int) -> Int {
  if end >= log.size or is_intact(log, end, head.checksum) { end } else { end - 4 }
}

pub spec fn events(log: [u8], head: Header) -> [Event] { events_at(log, head, starts(log, head)) }

pub spec fn readings(log: [u8], head: Header, probe: Int) -> [Reading] {
  readings_at(log, head, starts(log, head), probe)
}

pub spec fn events_at(log: [u8], head: Header, positions: [Int]) -> [Event] {
  positions.filter_map(start => event_in(record_at(log, head, start)))
}

pub spec fn readings_at(log: [u8], head: Header, positions: [Int], probe: Int) -> [Reading] {
  positions.filter_map(start => reading_in(record_at(log, head, start), probe))
}

spec fn event_in(record: Record?) -> Event? {
  if record is some(:event(event)) { event } else { none }
}

spec fn reading_in(record: Record?, probe: Int) -> Reading? {
  if record is some(:reading(number, reading)) and number == probe { reading } else { none }
}

// Whether the log has no damage of any kind.
pub spec fn is_sound(log: [u8], head: Header) -> Bool {
  is_sound_from(log, head, head.size)
    and every probe in 0..head.probe_names.size { all_agree(readings(log, head, probe)) }
}

pub spec fn all_agree(logged: [Reading]) -> Bool {
  every reading in logged { not is_disputed(reading, logged) }
}

// Whether there's nothing but valid records from here on, of which the last is the end record.
pub spec fn is_sound_from(log: [u8], head: Header, position: Int) -> Bool {
  decreases log.size - position

  record = record_at(log, head, position) else return false
  end = record_end(log, position)
  if record is :end { end == log.size } else { is_sound_from(log, head, end) }
}

// Whether the byte at `offset` is part of a valid record that starts at one of these positions.
pub spec fn is_used(log: [u8], head: Header, positions: [Int], offset: Int) -> Bool {
  any start in positions {
    record_at(log, head, start) is not none and start <= offset < record_end(log, start)
  }
}

// Whether these bytes are one record that breaks a rule, or a stretch where no intact one starts.
pub spec fn is_unusable(log: [u8], head: Header, start: Int, end: Int) -> Bool {
  if is_intact(log, start, head.checksum) {
    record_at(log, head, start) is none and end == record_end(log, start)
  } else {
    every position in start..end { not is_intact(log, position, head.checksum) }
  }
}

pub spec fn has_end(log: [u8], head: Header, positions: [Int]) -> Bool {
  any start in positions { record_at(log, head, start) is some(:end) }
}

pub proof fn damage_has_no_starts(log: [u8], head: Header, start: Int, end: Int) {
  require start <= end <= log.size
  require every position in start..end { not is_intact(log, position, head.checksum) }
  decreases end - start
  claim starts_from(log, head, start) == starts_from(log, head, end)

  if start < end { damage_has_no_starts(log, head, start + 1, end) }
}

// No damage costs a good record. An intact one is only passed over if it follows the end record, or
// if its marker is really a byte of a record that was read: it's before that record's checksum, or
// the next record is where it should be.
pub proof fn no_intact_record_is_lost(log: [u8], head: Header, position: Int) {
  require position >= head.size and is_intact(log, position, head.checksum)
  claim any start in starts(log, head) { accounts_for(log, head, start, position) }

  search_reaches(log, head, search_start(log, head, head.size), position)
}

spec fn accounts_for(log: [u8], head: Header, start: Int, position: Int) -> Bool {
  if position <= start { return position == start }
  end = record_end(log, start)
  record_at(log, head, start) is some(:end)
    or position < end - 4
    or (position < end and is_intact(log, end, head.checksum))
}

proof fn search_reaches(log: [u8], head: Header, first: Int, position: Int) {
  require first <= position and is_intact(log, position, head.checksum)
  decreases position - first
  claim any start in starts_from(log, head, first) { accounts_for(log, head, start, position) }

  if not is_intact(log, first, head.checksum) {
    search_reaches(log, head, first + 1, position)
  } else if not accounts_for(log, head, first, position) {
    search_reaches(log, head, search_start(log, head, record_end(log, first)), position)
  }
}
