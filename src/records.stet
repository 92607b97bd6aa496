// Reads one record of a log, as FORMAT.md describes it. A frame is a record whose checksum has been
// verified, but whose payload hasn't been looked at.
must not panic

import crc
import ./names
import ./series { Reading }
import ./timeline { Event }
import ./units { Temperature }

const marker: u8 = 0xfe
const prefix_size = 3  // The marker, the kind and the payload's size.
pub const checksum_size = 4
const coldest: Temperature = -2731

pub type Record = reading(probe: Size, Reading) | event(Event) | end

// Only `frame_at` makes one, so nothing can be decoded from bytes that weren't verified.
pub type Frame { kind: u8, payload: [u8], pub readonly end: Size }
  claim @payload.size <= 255

pub table Problem | message: Str {
  no_marker       | "no record starts here"
  cut_short       | "the record runs past the end of the file"
  bad_checksum    | "the checksum doesn't match"
  unknown_kind    | "the record is of an unknown kind"
  wrong_size      | "the record is the wrong size for its kind"
  unknown_probe   | "the reading is from a probe that the header doesn't list"
  too_cold        | "the reading is below absolute zero"
  bad_label       | "the event's label is empty, isn't UTF-8 or has a control character"
}

pub fn frame_at(log: [u8], start: Size, header_checksum: u32) -> Frame fails Problem {
  claim succeeds == is_intact(log, start, header_checksum)
  claim if succeeds { start < result.end <= log.size }
  claim if succeeds {
    result.end == record_end(log, start)
      and result.kind == log[start + 1]
      and result.payload == log[start + 3..result.end - 4]
  }

  if log.get(start) != marker { fail :no_marker }
  [_, kind, payload_size] = log.slice(start, start + prefix_size) else fail :cut_short
  payload_end = start + prefix_size + payload_size
  checksum = log.le32(payload_end) else fail :cut_short
  if checksum != crc.crc32(header_checksum, log[start..payload_end]) { fail :bad_checksum }

  Frame { kind, payload: log[start + prefix_size..payload_end], end: payload_end + checksum_size }
}

// Returns the first position from `start` on that has an intact record, or else the log's size.
pub fn next_intact(log: [u8], start: Size, header_checksum: u32) -> Size {
  require start <= log.size
  claim start <= result <= log.size
  claim result == log.size or is_intact(log, result, header_checksum)

  // Recovery never jumps over a good record.
  claim every position in start..result { not is_intact(log, position, header_checksum) }

  for position in start..log.size {
    _ = frame_at(log, position, header_checksum) catch _ { continue }
    return position
  }

  log.size
}

pub fn Frame.decode(self, probe_count: Size) -> Record fails Problem {
  claim if succeeds and result is :reading(probe, _) { probe < probe_count }
  claim succeeds == (meaning(@kind, @payload, probe_count) is not none)
  claim if succeeds { meaning(@kind, @payload, probe_count) == result }

  match @kind {
    'R' => decode_reading(@payload, probe_count)
    'E' => :event(decode_event(@payload))
    'Z' => if @payload.is_empty() { :end } else { fail :wrong_size }
    else => fail :unknown_kind
  }
}

fn decode_reading(payload: [u8], probe_count: Size) -> Record fails Problem {
  if payload.size != 7 { fail :wrong_size }
  time = payload.load_le32(0)
  probe = payload[4]
  temperature = Temperature.wrap(payload.load_le16(5))
  if probe >= probe_count { fail :unknown_probe }
  if temperature < coldest { fail :too_cold }
  :reading(probe, Reading { time, temperature })
}

fn decode_event(payload: [u8]) -> Event fails Problem {
  if payload.size < 4 { fail :wrong_size }
  label = names.read(payload[4..]) else fail :bad_label
  Event { time: payload.load_le32(0), label }
}

// The rest restates FORMAT.md for the claims. It doesn't use the constants above, so that a slip in
// one of them can't change both.

// Whether a whole record starts here, with the checksum that it should have.
pub spec fn is_intact(log: [u8], start: Int, header_checksum: u32) -> Bool {
  if start < 0 or start + 3 > log.size or log[start] != 0xfe { return false }
  end = start + 3 + log[start + 2]
  end + 4 <= log.size and log.le32(end) == crc.crc32(header_checksum, log[start..end])
}

// The position just after the record that starts here.
pub spec fn record_end(log: [u8], start: Int) -> Int { start + 7 + (log.get(start + 2) else 0) }

// What a record says, or none if it breaks a rule.
pub spec fn meaning(kind: u8, payload: [u8], probe_count: Int) -> Record? {
  if kind == 'Z' and payload.size == 0 { return :end }
  if not 4 <= payload.size <= 255 { return none }

  time = try payload.le32(0)
  if kind == 'E' and payload[4..].utf8() is some(label) and names.is_name(label) {
    return :event(Event { time, label })
  }

  if kind != 'R' or payload.size != 7 or payload[4] >= probe_count { return none }
  unsigned = Int(payload[5]) + 256 * Int(payload[6])
  tenths = if unsigned < 32_768 { unsigned } else { unsigned - 65_536 }
  if tenths < -2731 { return none }
  :reading(payload[4], Reading { time, temperature: Temperature(tenths) })
}
