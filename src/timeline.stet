// Decides which rows the CSV has: a regular one at each multiple of the spacing, and one for each
// event. Rows are made one at a time, since a small log can span billions of them.
import ./units { Span, Time }

pub data Event { time: Time, label: Text }

pub data Row { time: Time, is_regular: Bool, event: Event? }

pub type Spacing = Span where it >= 1

pub type Timeline {
  pub readonly events: List<Event>,
  pub readonly spacing: Spacing,
  pub readonly end: Time,
  events_given: Size = 0,
  regular_given: Size = 0,
  pub readonly given: ProofOnly<List<Row>> = proof_only([]),
}
  claim @events.sorted((a, b) => a.time < b.time)

  // The rows so far hold the events so far, each once and at its own time.
  claim @events_given <= @events.size
  claim @given.filter_map(row => row.event) == @events[..@events_given]
  claim every row in @given {
    if row.event is some(event) { row.time == event.time } else { row.is_regular }
  }

  // The regular rows are at 0, one spacing, two spacings and so on, and none is past the end.
  claim regular_times(@given).size == @regular_given
  claim every i, time in regular_times(@given) { time == i * @spacing and time <= @end }

  // Time never runs backward, since no row has overtaken one that's still to come.
  claim @given.sorted((a, b) => a.time < b.time)
  claim every row in @given {
    (@events_given == @events.size or row.time <= @events[@events_given].time)
      and (@regular_given * @spacing > @end or row.time < @regular_given * @spacing)
  }

  // An event at a regular time shares that row, and doesn't leave an empty one beside it.
  claim every row in @given {
    row.event is not none or @events.all(event => event.time != row.time)
  }

// Whether these are the rows that the CSV has to have.
pub spec fn is_complete(rows: [Row], events: [Event], spacing: Spacing, end: Time) -> Bool {
  is_permutation(rows.filter_map(row => row.event), events)
    and rows.sorted((a, b) => a.time < b.time)
    and regular_times(rows).size == end / spacing + 1
    and (every i, time in regular_times(rows) { time == i * spacing })
    and every row in rows {
      if row.event is some(event) {
        row.time == event.time
      } else {
        row.is_regular and events.all(event => event.time != row.time)
      }
    }
}

// Whether these are the logged events, with those that have the same time in the same order.
pub spec fn keeps_logged_order(events: [Event], logged: [Event]) -> Bool {
  keeps_ties(events, logged, (a, b) => a.time < b.time)
}

spec fn regular_times(rows: [Row]) -> [Time] {
  rows.filter(row => row.is_regular).map(row => row.time)
}

// Takes the events in any order. Those that have the same time stay in the order they were given.
pub fn Timeline.new(events: [Event], spacing: Spacing, end: Time) -> Timeline {
  claim is_permutation(result.events, events) and result.given == []
  claim keeps_logged_order(result.events, events)
  claim result.spacing == spacing and result.end == end

  var sorted = copy events
  sorted.sort_by_int(event => event.time)
  Timeline { events: sorted, spacing, end }
}

pub Timeline is Iterator {
  // An event at a regular time shares that row. A row holds one event, so any others at that time
  // follow in rows of their own.
  fn next(edit self) -> Row? {
    claim @events == old @events and @spacing == old @spacing and @end == old @end
    claim @given == if result is some(row) { old @given + [row] } else { old @given }

    // It stops only when no event and no regular row is left.
    claim if result is none {
      @events_given == @events.size and @regular_given * @spacing > @end
    }

    claim if result is none { is_complete(@given, @events, @spacing, @end) }

    event = @events.get(@events_given)
    row = match (@next_regular_time(), event) {
      (some(time), some(next)) if next.time == time => Row { time, is_regular: true, event: next }
      (some(time), some(next)) if time < next.time => Row { time, is_regular: true, event: none }
      (some(time), none) => Row { time, is_regular: true, event: none }
      (_, some(next)) => Row { time: next.time, is_regular: false, event: next }
      (none, none) => return none
    }

    if row.is_regular { @regular_given += 1 }
    if row.event is not none { @events_given += 1 }
    @given = proof_only(@given + [row])
    row
  }
}

fn Timeline.next_regular_time(self) -> Time? {
  if @regular_given > Int(@end) / @spacing { return none }
  Time(@regular_given * @spacing)
}
