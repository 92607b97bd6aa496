# roastcsv

Converts a binary coffee roast log, whose probes sample at different rates, into CSV with every probe on one timeline. Events keep their exact times, and every estimated temperature is marked.

## Running it

Build it with `stet build`, which writes tmp/main.

    $ tmp/main samples/tiny.roast
    time_s,row,event,bean_c,bean_source,exhaust_c,exhaust_source
    0.000,regular,,195.0,measured,,
    1.000,regular,,195.3,interpolated,221.3,interpolated
    2.000,regular,,195.6,measured,221.9,interpolated
    2.340,event,first crack,195.7,interpolated,222.1,interpolated
    3.000,regular,,195.8,interpolated,222.5,measured
    4.000,regular,,196.0,measured,,

    $ tmp/main samples/full.roast --every 500ms --max-gap 10s --out tmp/full.csv

| Option | Default | Meaning |
|-|-|-|
| `-e`, `--every TIME` | `1s` | The time between regular rows, in whole milliseconds, such as `250ms`, `2.5s` or `1m` |
| `-g`, `--max-gap TIME` | `5s` | If two readings of a probe are further apart than this, its cells between them are empty |
| `-o`, `--out FILE` | standard output | Where to write. A file is replaced all at once, and can't be the log itself |

| Exit code | Meaning |
|-|-|
| 0 | The log was converted |
| 1 | The log is damaged. What's intact was converted, and standard error lists the rest |
| 2 | Nothing was converted: an option is wrong, the log or its header can't be read, or output would go into the log |
| 3 | The CSV couldn't be written |
| 141 | The reader of standard output stopped early, as `head` does |

## The columns

| Column | What it holds |
|-|-|
| `time_s` | Seconds since the log was started. Rows run from 0 up to the last reading or event |
| `row` | `regular`, or `event` for a row that's only there for an event. The regular rows alone are evenly spaced |
| `event` | The event's label. An event at a regular time shares that row |
| `NAME_c` | The probe's temperature in °C, or nothing if it's unknown |
| `NAME_source` | `measured` if the probe read it at exactly this time, `interpolated` if it's on the straight line between two readings, or nothing |

## Logs

[FORMAT.md](FORMAT.md) gives the binary layout, and how each kind of damage is handled. samples/make.py writes the made-up samples:

- samples/tiny.roast is the four seconds above.
- samples/full.roast is an 11-minute roast with three probes, one of which is silent for half a minute.
- samples/damaged.roast is the same roast with a flipped bit, a blanked stretch and its end cut off.

## What's proved and what's tested

Proved of reading a log, for every input:

- A header is accepted exactly when it's laid out as FORMAT.md says, with a matching checksum and a different name for each probe.
- A name or a label is accepted exactly when it's UTF-8, isn't empty and has no control character.
- The events and each probe's readings are those of the log's intact, valid records, with each record's own probe, time and value. The only ones left out are readings that disagree with another at the same time.
- An intact record is only passed over if it follows the end record, or starts inside another intact one.
- Every byte after the header is part of a valid record, or is listed as skipped. Every disagreement is listed too. Bytes are only listed if they're unusable or follow the end record, and readings only if they disagree. The list of damage is empty exactly when the log is sound.
- No bytes can crash the code that reads a header or a record, or keep the loop over the records from ending.

Proved of the rows:

- They have each event once, at its exact time, and a regular row at every multiple of the spacing up to the last reading or event that was kept. An event at a regular time leaves no row without an event at that time. Time never runs backward, and events at one time keep the log's order.
- A temperature is marked `measured` exactly when the probe has that reading at that time. Any other temperature is marked `interpolated`.
- An estimate is made exactly when the time is between two neighboring readings that are at most the allowed gap apart. It's the tenth of a degree that's nearest to the line between them.
- Unless writing fails, the CSV library is given the headings and then every row's cells, once and in order. Numbers are written exactly, and each probe's cells are under its own name.

Proved of the command, for whatever options were parsed:

- It converts the log that was named, at exactly that spacing, and bridges just the silences that `--max-gap` allows.
- It makes a report of each piece of damage, in order, before it begins the CSV, and counts a finished run as clean exactly when there are none.
- It only gives up if the header is refused, a file operation fails, or the check that spares the log finds two paths to be one file. No amount of damage to the records makes it give up.

Where the proofs stop:

- "Intact" means that the checksum matches. Damage that happens to keep a CRC-32 right, or that removes whole records, can't be seen.
- The claims restate FORMAT.md, mostly in src/layout.stet and in the spec functions of src/header.stet and src/records.stet. That they say the same is tested with two separate writers.
- They rely on the claims of Stet's own libraries. Apart from the header and record readers, they're about runs that don't crash.

Only tested:

- The wording of a report, the cause that it gives, and that it's printed.
- That the first of the events at a regular time is the one that gets the regular row.
- The first three headings, quoting the cells, and passing the text on to the output. The whole conversion is compared with a simple model on generated logs, with times up to the latest possible, awkward labels and damaged bytes.
- Parsing the options, their defaults, the exit codes' numbers, and that the output file is never left half written.

That neither the CSV nor a message would go into the log is checked on every run. It's proved that no CSV is written until its check has passed, and no message unless its check passed or the system couldn't answer. The program can't write anywhere else. Two things happen too early to be checked: `> LOG` makes the shell empty the log, and the help or a mistake in the options is printed wherever the shell sends it.
