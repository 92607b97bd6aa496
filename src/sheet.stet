// Writes a roast as CSV.
import csv
import ./roast { Probe, Roast }
import ./series { Value }
import ./timeline { Row, Spacing, Timeline }
import ./units { Span, degrees_text, seconds_text }

// Passes the CSV to `add`, a line at a time.
pub fn write<E>(roast: Roast, spacing: Spacing, max_gap: Span, add: fn([u8]) fails E) fails E {
  // Names and labels come from the log, so a spreadsheet mustn't run them as formulas.
  var writer = csv.Writer.for_people(',', line_ending: :lf)
  writer.write_row(headings(roast.probes))
  add(writer.take_text())

  end = roast.last_time() else return
  for row in Timeline(roast.events, spacing, end) {
    writer.write_row(cells(row, roast.probes, max_gap))
    add(writer.take_text())
  }
}

fn headings(probes: [Probe]) -> List<Text> {
  var names: List<Text> = ["time_s", "row", "event"]
  for probe in probes {
    names.push("{probe.name}_c")
    names.push("{probe.name}_source")
  }

  names
}

fn cells(row: Row, probes: [Probe], max_gap: Span) -> List<Text> {
  claim result.size == 3 + 2 * probes.size
  claim result[0] == seconds_text(row.time)
  claim result[2] == if row.event is some(event) { event.label } else { "" }
  claim every i, probe in probes {
    shows(result[3 + 2 * i], result[4 + 2 * i], probe.series.value_at(row.time, max_gap))
  }

  // A temperature that the probe didn't read at this very time never goes out unmarked.
  claim every i, probe in probes {
    result[3 + 2 * i] == ""
      or result[4 + 2 * i] == "interpolated"
      or probe.series.readings.any(reading => reading.time == row.time)
  }

  var texts: List<Text> = [
    seconds_text(row.time),
    if row.is_regular { "regular" } else { "event" },
    row.event?.label else "",
  ]

  for probe in probes {
    (temperature, source) = value_cells(probe.series.value_at(row.time, max_gap))
    texts.push(temperature)
    texts.push(source)
  }

  texts
}

table value_cells(value: Value) -> (Text, Text) {
  :measured(temperature)     => (degrees_text(temperature), "measured")
  :interpolated(temperature) => (degrees_text(temperature), "interpolated")
  :unknown                   => ("", "")
}

spec fn shows(temperature_cell: Text, source_cell: Text, value: Value) -> Bool {
  match value {
    :measured(read) => temperature_cell == degrees_text(read) and source_cell == "measured"
    :interpolated(estimate) =>
      temperature_cell == degrees_text(estimate) and source_cell == "interpolated"
    :unknown => temperature_cell == "" and source_cell == ""
  }
}
