#!/usr/bin/env python3
"""Runs the built program on logs that are far larger, or far more damaged, than a real roast's."""
import os
import subprocess
import sys
from pathlib import Path

sys.dont_write_bytecode = True
sys.path.insert(0, str(Path(__file__).parent.parent / "samples"))
from make import Log


def convert(pieces, *options):
    Path("log").write_bytes(b"".join(pieces))
    run = subprocess.run([os.environ["PROGRAM"], "log", *options], capture_output=True, text=True)
    return run.returncode, run.stdout.splitlines(), run.stderr.splitlines()


# A million readings, newest first.
log = Log(1, ["a", "b", "c", "d"])
readings = [log.reading(i * 25, i % 4, 200) for i in reversed(range(1_000_000))]
code, rows, errors = convert([log.header, *readings, log.end()], "--every", "50ms")
assert (code, len(rows), errors) == (0, 1 + 500_000, [])
assert rows[-1] == "24999.950,regular,,,,,,200.0,measured,200.0,interpolated"

# The most probes, the longest names and label, and the latest time.
log = Log(2, [f"{number:x>255}" for number in range(255)])
last_ms = 2**32 - 1
readings = [log.reading(ms, probe, 100 if ms else 0) for ms in (0, last_ms) for probe in range(255)]
pieces = [log.header, *readings, log.event(last_ms, "y" * 251), log.end()]
code, rows, errors = convert(pieces, "--every", "1h", "--max-gap", "1200h")
assert (code, len(rows), errors) == (0, 1 + 1194 + 1, [])
assert rows[-1] == "4294967.295,event," + "y" * 251 + ",100.0,measured" * 255

# Every byte of the damage looks like the start of a long record.
log = Log(3, ["a"])
code, rows, errors = convert([log.header, b"\xfe" * 10_000_000, log.reading(0, 0, 20), log.end()])
assert (code, rows[1:]) == (1, ["0.000,regular,,20.0,measured"])
assert errors == [
    "roastcsv: log: skipped 10,000,000 bytes at offset 20: the checksum doesn't match"
]
