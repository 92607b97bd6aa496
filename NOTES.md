# Notes

## Open questions
- **What is "silent longer than the user allows"?** It's taken to be the whole time between the two readings around a row, and not the time since the earlier one. So a long silence is empty from end to end. A silence of exactly the allowed length is still bridged.
- **What if two events have the same time?** Each gets a row, so that time appears twice. At most one of those rows is a regular one.
- **Is an event that's logged twice one event?** It gets two rows, even with the same time and label, though a repeated reading counts once. The alternative is to merge them.
- **Should labels be exact, or safe in a spreadsheet?** They're made safe, so `+10% fan` becomes `'+10% fan`, and `a;-b` becomes `a;'-b`. A script that reads the CSV sees that `'` too. The alternative is an option for exact labels.
- **Does the format need to tell more kinds of damage?** Whole records that were removed go unnoticed. If an unfinished log is followed by another with the same batch number and probes, the two are merged, with only a warning about skipped bytes. Numbering the records would show both, but needs a version 2.

## Rules that must always hold
1. An estimate is never passed off as a measurement: it's always marked as interpolated, and a temperature that's marked as measured is what that probe read at exactly that time.
2. Nothing is estimated before a probe's first reading, after its last, or in a silence longer than I allow. Everywhere else, I get a temperature.
3. An estimate lies on the straight line between the readings on either side of it.
4. Every event appears once, at its exact time.
5. The regular rows are exactly as far apart as I asked, none is missing, and time never runs backward.
6. A damaged record never becomes a temperature or an event. I'm told about it, and it doesn't cost me the good records around it.
7. Converting a log never changes it.

## Other rules
- Estimates are rounded to a tenth of a degree, and a tie goes to the warmer one.
- A reading that falls between rows gets no row of its own. It only feeds the estimates around it.
- A reading that's lost to damage counts as silence, so it's bridged like any other if the gap is short enough.
- Readings that are left out because they disagree don't make the timeline longer.
- Events at the same time keep the log's order.
- A log with no readings or events gives only the headings.
- The CSV is UTF-8 with LF line endings and no byte-order mark.
- A label or a probe's name that a spreadsheet would run as a formula gets a `'` in front, and so does such a part after a comma or a semicolon inside it. In a row that has such a label or a negative temperature, every cell may be quoted.
- Damage is reported before the CSV is written. A damaged stretch gets one line, with the problem that was found at its start.
- If standard error is redirected to the log, the command exits with 2 and says nothing, since a message would change the log.
- If a run with `--out FILE` is interrupted or killed, FILE is unchanged, but a hidden partial file stays beside it until FILE is next saved.
- The whole log is held in memory, and the CSV isn't.
