// Writes logs for the tests, as a roaster would. It follows FORMAT.md, and shares no code with the
// reader.
import crc

pub type Logger { pub readonly bytes: List<u8>, pub readonly header_checksum: u32 }

pub fn Logger.new(probe_names: [Str], batch_number: u32 = 7) -> Logger {
  var bytes = copy "ROASTLOG".bytes
  bytes.push(1)
  bytes.put_le32(batch_number)
  bytes.push(u8(probe_names.size))
  for name in probe_names {
    bytes.push(u8(name.size))
    bytes.extend(name)
  }

  header_checksum = crc.crc32(0, bytes)
  bytes.put_le32(header_checksum)
  Logger { bytes, header_checksum }
}

pub fn Logger.record(edit self, kind: u8, payload: [u8]) {
  record = concat([[0xfe, kind, u8(payload.size)], payload])
  @bytes.extend(record)
  @bytes.put_le32(crc.crc32(@header_checksum, record))
}

pub fn Logger.reading(edit self, time: u32, probe: u8, tenths: i16) {
  @record('R', concat([time.le_bytes(), [probe], u16.wrap(tenths).le_bytes()]))
}

pub fn Logger.event(edit self, time: u32, label: Str) {
  @record('E', concat([time.le_bytes(), label]))
}

pub fn Logger.end(edit self) { @record('Z', []) }
