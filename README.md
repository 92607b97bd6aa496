# roastcsv

Converts a binary coffee roast log, whose probes sample at different rates, into CSV with every probe on one timeline. Events keep their exact times, and every estimated temperature is marked.

## Running it

Build it with `stet build`, which writes tmp/main.

    $ tmp/main samples/tiny.roast
    time_s,row,event,bean_c,bean_source,exhaust_c,exhaust_source
    0.000,regular,,195.0,measured,,
    1.000,regular,,195.3,interpolated,221.3,interpolated
    2.000,regular,,195.6,measured,221.9,interpolated
    2.340,event,first crack,195.7,interpolated,222.1,interpolated
    3.000,regular,,195.8,interpolated,222.5,measured
    4.000,regular,,196.0,measured,,

    $ tmp/main samples/full.roast --every 500ms --max-gap 10s --out tmp/full.csv

| Option | Default | Meaning |
|-|-|-|
| `-e`, `--every TIME` | `1s` | The time between regular rows, in whole milliseconds, such as `250ms`, `2.5s` or `1m` |
| `-g`, `--max-gap TIME` | `5s` | If two readings of a probe are further apart than this, its cells between them are empty |
| `-o`, `--out FILE` | standard output | Where to write. A file is replaced all at once, and can't be the log itself |

| Exit code | Meaning |
|-|-|
| 0 | The log was converted |
| 1 | The log is damaged. What's intact was converted, and standard error lists the rest |
| 2 | Nothing was converted: an option is wrong, or the log or its header can't be read |
| 3 | The CSV couldn't be written |

## The columns

| Column | What it holds |
|-|-|
| `time_s` | Seconds since the log was started. Rows run from 0 up to the last reading or event |
| `row` | `regular`, or `event` for a row that's only there for an event. The regular rows alone are evenly spaced |
| `event` | The event's label. An event at a regular time shares that row |
| `NAME_c` | The probe's temperature in °C, or nothing if it's unknown |
| `NAME_source` | `measured` if the probe read it at exactly this time, `interpolated` if it's on the straight line between two readings, or nothing |

## Logs

[FORMAT.md](FORMAT.md) gives the binary layout, and how each kind of damage is handled. samples/make.py writes the made-up samples:

- samples/tiny.roast is the four seconds above.
- samples/full.roast is an 11-minute roast with three probes, one of which is silent for half a minute.
- samples/damaged.roast is the same roast with a flipped bit, a blanked stretch and its end cut off.

## What's proved and what's tested

Proved, for every input:

- In a row's cells, a temperature is marked `measured` exactly when the probe has that reading at that time. Any other temperature is marked `interpolated`.
- An estimate is made exactly when the time is between two neighboring readings that are at most the allowed gap apart. It's within 0.05 °C of the line between them.
- Putting a probe's readings in order invents none, and loses only those that disagree with another at the same time.
- The timeline has each event once, at its exact time, and a regular row at every multiple of the spacing up to its end. Time never runs backward.
- A record is accepted for decoding exactly when it's whole and its checksum matches, and the search that follows damage stops at the first such record.
- No bytes can crash the code that reads a header or a record, or keep the loop over the records from ending.

Only tested:

- Decoding a record's fields, passing each reading to its probe, finding where the timeline ends, and reporting damage.
- That an event at a regular time shares that row, and the `row` column.
- Writing numbers as text, and the rows as CSV. The whole conversion is compared with a simple model on generated logs.
- The options, the exit codes, and that the output file is never left half written.

That `--out` isn't the log is checked on every run, and the program can't write any other file.
