import ./logger { Logger }

test "a header lists the probes, and says where the records start" {
  logger = Logger(["bean", "exhaust"])
  expect read(logger.bytes + [1, 2, 3])
    == Header { probe_names: ["bean", "exhaust"], checksum: logger.header_checksum, size: 31 }
}

test "a header may list no probes, or names that are nearly the same" {
  expect read(Logger([]).bytes).probe_names == []
  expect read(Logger(["bean", "Bean", "bean "]).bytes).probe_names == ["bean", "Bean", "bean "]
}

test "other files and other versions are refused" {
  expect read("") fails :not_a_log
  expect read("time_s,row,event\n") fails :not_a_log
  expect read("ROASTLOG\u{2}") fails :unknown_version(2)
}

test "a header that's cut short anywhere is refused" {
  bytes = Logger(["bean", "exhaust"]).bytes
  for size in 8..bytes.size { expect read(bytes[..size]) fails :cut_short }
}

test "a header with any bit flipped is refused" {
  var bytes = copy Logger(["bean", "exhaust"]).bytes
  bytes[each(0..31)] ^= u8(1) << each(0..8)
  expect read(bytes) fails _
}

test "names have to be usable as columns" {
  expect read(Logger(["bean", ""]).bytes) fails :bad_name
  expect read(Logger(["bean", each("\u{1b}[2J", "a\u{1f}", "a\u{7f}")]).bytes) fails :bad_name
  expect read(Logger(["bean", "exhaust", "bean"]).bytes) fails :same_names
}
