// Writes a roast as CSV.
import csv
import ./roast { Probe, Roast }
import ./series { Value }
import ./timeline { Row, Spacing, Timeline }
import ./units { Span, degrees_text, seconds_text }

// Passes the CSV to `add`, a line at a time.
pub fn write<E>(roast: Roast, spacing: Spacing, max_gap: Span, add: fn([u8]) fails E) fails E {
  // The rows have each of the roast's events, and are regular up to its last reading or event.
  claim if succeeds {
    if roast.last_time() is some(end) {
      timeline.is_complete(rows_made(), roast.events, spacing, end)
    } else {
      rows_made() == []
    }
  }

  // "Gas off" and "gas on" in the same millisecond never change places.
  claim if succeeds and not roast.events.is_empty() {
    timeline.keeps_logged_order(rows_made().filter_map(row => row.event), roast.events)
  }

  // The CSV writer gets the headings, and then the cells of each of those rows, once and in order.
  claim before csv.Writer.write_row(_, texts) {
    csv.Writer.write_row.calls.size == rows_made().size
      and texts
        == if rows_made().last() is some(row) {
          cells(row, roast.probes, max_gap)
        } else {
          headings(roast.probes)
        }
  }

  claim if succeeds { csv.Writer.write_row.calls.size == 1 + rows_made().size }

  // Names and labels come from the log, so a spreadsheet mustn't run them as formulas.
  var writer = csv.Writer.for_people(',', line_ending: :lf)
  writer.write_row(headings(roast.probes))
  add(writer.take_text())

  end = roast.last_time() else return
  for row in Timeline(roast.events, spacing, end) {
    invariant _rest.given == rows_made() and _rest.spacing == spacing and _rest.end == end
    invariant is_permutation(_rest.events, roast.events)
    invariant timeline.keeps_logged_order(_rest.events, roast.events)
    invariant csv.Writer.write_row.calls.size == 1 + rows_made().size

    writer.write_row(cells(row, roast.probes, max_gap))
    add(writer.take_text())
  }
}

spec fn rows_made() -> [Row] {
  Timeline.next.calls.filter_map(call => call.result else none)
}

fn headings(probes: [Probe]) -> List<Text> {
  // Each probe's name is over the columns that `cells` fills from that probe.
  claim result.size == 3 + 2 * probes.size
  claim every i, probe in probes {
    result[3 + 2 * i] == probe.name + "_c" and result[4 + 2 * i] == probe.name + "_source"
  }

  var names: List<Text> = ["time_s", "row", "event"]
  for probe in probes {
    names.push("{probe.name}_c")
    names.push("{probe.name}_source")
  }

  names
}

fn cells(row: Row, probes: [Probe], max_gap: Span) -> List<Text> {
  claim result.size == 3 + 2 * probes.size
  claim result[0] == seconds_text(row.time)
  claim result[1] == if row.is_regular { "regular" } else { "event" }
  claim result[2] == if row.event is some(event) { event.label } else { "" }
  claim every i, probe in probes {
    shows(result[3 + 2 * i], result[4 + 2 * i], probe.series.value_at(row.time, max_gap))
  }

  // A temperature that the probe didn't read at this very time never goes out unmarked.
  claim every i, probe in probes {
    result[3 + 2 * i] == ""
      or result[4 + 2 * i] == "interpolated"
      or probe.series.readings.any(reading => reading.time == row.time)
  }

  var texts: List<Text> = [
    seconds_text(row.time),
    if row.is_regular { "regular" } else { "event" },
    row.event?.label else "",
  ]

  for probe in probes {
    (temperature, source) = value_cells(probe.series.value_at(row.time, max_gap))
    texts.push(temperature)
    texts.push(source)
  }

  texts
}

table value_cells(value: Value) -> (Text, Text) {
  :measured(temperature)     => (degrees_text(temperature), "measured")
  :interpolated(temperature) => (degrees_text(temperature), "interpolated")
  :unknown                   => ("", "")
}

spec fn shows(temperature_cell: Text, source_cell: Text, value: Value) -> Bool {
  match value {
    :measured(read) => temperature_cell == degrees_text(read) and source_cell == "measured"
    :interpolated(estimate) =>
      temperature_cell == degrees_text(estimate) and source_cell == "interpolated"
    :unknown => temperature_cell == "" and source_cell == ""
  }
}
