// Shows a regular row as its time, and any other as its time in parentheses.
fn rows_of(events: [(Time, Str)], spacing: Spacing, end: Time) -> List<Text> {
  var shown = List<Text>()
  for row in Timeline(events.map(((time, label)) => Event { time, label }), spacing, end) {
    time = if row.is_regular { "{row.time}" } else { "({row.time})" }
    shown.push(if row.event is some(event) { "{time} {event.label}" } else { time })
  }

  shown
}

test "regular rows start at 0, and don't pass the end" {
  expect rows_of([], 10, 30) == ["0", "10", "20", "30"]
  expect rows_of([], 10, 29) == ["0", "10", "20"]
  expect rows_of([], 10, 0) == ["0"]
}

test "an event between regular rows gets a row of its own, and one on a regular row shares it" {
  expect rows_of([(0, "charge"), (11, "crack"), (25, "drop")], 10, 25)
    == ["0 charge", "10", "(11) crack", "20", "(25) drop"]
}

test "events are sorted, and those at one time keep their order and get a row each" {
  expect rows_of([(10, "z"), (5, "y"), (10, "a"), (5, "y")], 10, 10)
    == ["0", "(5) y", "(5) y", "10 z", "(10) a"]
}

test "the latest time and the widest spacing don't overflow" {
  expect rows_of([(0xffff_ffff, "drop")], 1 << 60, 0xffff_ffff) == ["0", "(4294967295) drop"]
  expect rows_of([], 0xffff_ffff, 0xffff_ffff) == ["0", "4294967295"]
}
