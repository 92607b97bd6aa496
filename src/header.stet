// Reads the header of a log, which FORMAT.md describes.
must not panic

import crc
import cursor
import ./names

const magic = "ROASTLOG"
const supported_version = 1

pub data Header { probe_names: List<Text>, checksum: u32, size: Size }

pub type Problem =
  | not_a_log
  | unknown_version(u8)
  | cut_short
  | bad_checksum
  | bad_name
  | same_names

Problem is Shown {
  fn text(self) -> LogLine {
    match self {
      :not_a_log => "it isn't a roast log"
      :unknown_version(version) => "it's a version {version} log, and only version 1 can be read"
      :cut_short => "its header is cut short"
      :bad_checksum => "its header is damaged: the checksum doesn't match"
      :bad_name => "a probe's name is empty, isn't UTF-8 or has a control character"
      :same_names => "two probes have the same name"
    }
  }
}

pub fn read(log: [u8]) -> Header fails Problem {
  claim if succeeds { 18 <= result.size <= log.size }
  claim if succeeds { is_header_of(result, log) }

  // Every probe has a valid name of its own.
  claim if succeeds {
    every i, name in result.probe_names {
      names.is_name(name) and not result.probe_names[..i].has(name)
    }
  }

  // A good log is never turned away.
  claim succeeds == has_valid_header(log)

  if not log.starts_with(magic) { fail :not_a_log }
  (raw_names, checked_size) = read_fields(log) catch cursor.Error(_) { fail Problem.cut_short }
  checksum = log.le32(checked_size) else fail :cut_short
  if checksum != crc.crc32(0, log[..checked_size]) { fail :bad_checksum }

  var probe_names = List<Text>()
  for number, raw_name in raw_names {
    invariant probe_names.map(name => name.bytes) == raw_names[..number]

    name = names.read(raw_name) else fail :bad_name
    if probe_names.has(name) { fail :same_names }
    probe_names.push(name)
  }

  Header { probe_names, checksum, size: checked_size + 4 }
}

// Whether the log begins with this header, laid out as FORMAT.md says.
spec fn is_header_of(head: Header, log: [u8]) -> Bool {
  18 <= head.size <= log.size
    and log[..8] == "ROASTLOG".bytes
    and log[8] == 1
    and log[13] == head.probe_names.size
    and head.probe_names.all(name => name.size <= 255)
    and log[14..head.size - 4] == with_sizes(head.probe_names.map(name => name.bytes))
    and log.le32(head.size - 4) == head.checksum
    and crc.crc32(0, log[..head.size - 4]) == head.checksum
}

spec fn with_sizes(raw_names: [[u8]]) -> [u8] {
  raw_names.flat_map(name => [u8(name.size % 256)] + name)
}

spec fn has_valid_header(log: [u8]) -> Bool {
  if log.size < 14 or log[..8] != "ROASTLOG".bytes or log[8] != 1 { return false }
  end = names_end(log, log[13])
  end + 4 <= log.size and log.le32(end) == crc.crc32(0, log[..end]) and every probe in 0..log[13] {
    (name_of(log, probe).utf8() is some(name) and names.is_name(name))
      and every earlier in 0..probe { name_of(log, earlier) != name_of(log, probe) }
  }
}

// The position just after this many probes' names.
spec fn names_end(log: [u8], count: Int) -> Int {
  claim result >= 14
  decreases count

  if count <= 0 { return 14 }
  start = names_end(log, count - 1)
  start + 1 + (log.get(start) else 0)
}

proof fn more_names_end_later(log: [u8], fewer: Int, more: Int) {
  require 0 <= fewer <= more
  decreases more
  claim names_end(log, fewer) <= names_end(log, more)

  if fewer < more { more_names_end_later(log, fewer, more - 1) }
}

spec fn name_of(log: [u8], probe: Int) -> [u8] {
  log.slice(names_end(log, probe) + 1, names_end(log, probe + 1)) else []
}

// Returns the bytes of each probe's name, and the position of the checksum.
fn read_fields(log: [u8]) -> (List<[u8]>, Size) {
  claim if succeeds {
    (raw_names, end) = result
    14 <= end <= log.size
      and log[8] == 1
      and log[13] == raw_names.size
      and raw_names.all(name => name.size <= 255)
      and log[14..end] == with_sizes(raw_names)
      and end == names_end(log, log[13])
      and every probe, name in raw_names { name == name_of(log, probe) }
  }

  claim succeeds == (log.size >= 14 and log[8] == 1 and names_end(log, log[13]) <= log.size)

  var fields = cursor.new(log)
  _ = fields.bytes(magic.size)
  version = fields.u8()
  if version != supported_version { fail Problem.unknown_version(version) }
  _batch_number = fields.le32()  // Its only job is to give each log its own checksums.

  var raw_names = List<[u8]>()
  for probe in 0..fields.u8() {
    invariant fields.position() == names_end(log, probe)

    proof more_names_end_later(log, probe + 1, log[13])
    size = fields.u8()
    raw_names.push(fields.bytes(size))
  }

  (raw_names, fields.position())
}
