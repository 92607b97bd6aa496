// The text in a log: probes' names and events' labels.
must not panic

// Control characters are refused, since the CSV may be printed to a terminal.
pub fn read(bytes: [u8]) -> Text? {
  claim (result is not none) == (bytes.utf8() is some(name) and is_name(name))
  claim if result is some(name) { name.bytes == bytes and is_name(name) }

  text = try bytes.utf8()
  if text.is_empty() or text.chars.any(c => Int(c) is 0..=0x1f | 0x7f..=0x9f) { return none }
  Text(text)
}

// What FORMAT.md calls a name.
pub spec fn is_name(text: Str) -> Bool {
  text.size > 0 and every c in text.chars { c is ' '..='~' or Int(c) >= 0xa0 }
}

expect read("Röstung, \"stark\"") == "Röstung, \"stark\""
expect read("") is none
expect read([0xff]) is none
expect read("a\nb") is none
expect read("\u{9b}2J") is none

test "each control character is refused wherever it stands, and the others near them aren't" {
  for code_point in 0..=0xff {
    c = Char(u8(code_point))
    is_control = code_point < 32 or 127 <= code_point < 160
    for name in ["{c}", "{c}é", "a{c}b", "é{c}"] { expect (read(name) is none) == is_control }
  }
}
