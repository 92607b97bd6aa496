// The text in a log: probes' names and events' labels.
must not panic

// Control characters are refused, since the CSV may be printed to a terminal.
pub fn read(bytes: [u8]) -> Text? {
  text = try bytes.utf8()
  if text.is_empty() or text.chars.any(c => Int(c) is 0..=0x1f | 0x7f..=0x9f) { return none }
  Text(text)
}

expect read("Röstung, \"stark\"") == "Röstung, \"stark\""
expect read("") is none
expect read([0xff]) is none
expect read("a\nb") is none
expect read("\u{9b}2J") is none
