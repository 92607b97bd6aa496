#!/bin/sh
# Tests the output and exit codes of the built program, $PROGRAM. It runs in an empty folder.
set -eu

samples=$(dirname "$0")/../samples

# Runs a command, saves what it prints in the files out and err, and checks its exit code.
expect_exit() {
  expected_code=$1
  shift
  code=0
  "$@" > out 2> err || code=$?
  if [ "$code" != "$expected_code" ]; then
    echo "$*: expected exit code $expected_code, but got $code: $(cat err)"
    exit 1
  fi
}

expect_text() {
  grep -qF -- "$2" "$1" || { echo "expected '$2' in $1, but got: $(cat "$1")"; exit 1; }
}

echo 'some other kind of file' > other
expect_exit 2 "$PROGRAM" other
expect_text err "isn't a roast log"

expect_exit 2 "$PROGRAM" missing
expect_text err 'no such file or folder'

expect_exit 0 "$PROGRAM" --help
expect_text out usage

# The samples are the ones that their generator writes.
python3 "$samples/make.py" .
for name in tiny full damaged; do cmp "$name.roast" "$samples/$name.roast"; done

expect_exit 0 "$PROGRAM" tiny.roast
diff - out <<END
time_s,row,event,bean_c,bean_source,exhaust_c,exhaust_source
0.000,regular,,195.0,measured,,
1.000,regular,,195.3,interpolated,221.3,interpolated
2.000,regular,,195.6,measured,221.9,interpolated
2.340,event,first crack,195.7,interpolated,222.1,interpolated
3.000,regular,,195.8,interpolated,222.5,measured
4.000,regular,,196.0,measured,,
END

# The exhaust probe is silent from 198.8 s to 231.3 s.
expect_exit 0 "$PROGRAM" full.roast --out full.csv
grep -q '^215.000,regular,,[0-9.]*,measured,,,' full.csv
expect_text full.csv '535.270,event,first crack,195.0,interpolated,'
expect_exit 0 "$PROGRAM" full.roast --max-gap 32.5s
grep -q '^215.000,regular,,[0-9.]*,measured,[0-9.]*,interpolated,' out

expect_exit 1 "$PROGRAM" damaged.roast
diff - err <<END
roastcsv: damaged.roast: skipped 14 bytes at offset 991: the checksum doesn't match
roastcsv: damaged.roast: skipped 518 bytes at offset 8187: the checksum doesn't match
roastcsv: damaged.roast: skipped 4 bytes at offset 15054: the record runs past the end of the file
roastcsv: damaged.roast: there's no end record, so the log may be incomplete
END
expect_text out '535.270,event,first crack,195.0,interpolated,'

# The log can't be overwritten through a link either.
ln -s tiny.roast link
expect_exit 2 "$PROGRAM" tiny.roast --out link
cmp tiny.roast "$samples/tiny.roast"
ln tiny.roast second_name
expect_exit 2 "$PROGRAM" tiny.roast --out second_name
cmp second_name "$samples/tiny.roast"

# Nor can the CSV or a report be printed into it. The shell that opens the log doesn't empty it.
expect_spared() {
  cp damaged.roast log
  expect_exit "$1" sh -c "\"\$PROGRAM\" log $2"
  cmp log damaged.roast || { echo "log $2: the log was changed"; exit 1; }
}

for redirection in '>> log' '1<> log'; do
  expect_spared 2 "$redirection"
  echo 'roastcsv: standard output is the log itself' | diff - err
done

# If standard error is the log, even the refusal can't be printed.
for redirection in '2>> log' '2<> log' '>> log 2>&1' '--out log 2>> log' '--out new.csv 2>> log'; do
  expect_spared 2 "$redirection"
  cat out err | diff /dev/null -
done
test ! -e new.csv

# With --out, nothing goes to standard output, so it doesn't matter where that leads.
expect_spared 1 '--out new.csv >> log'
expect_text new.csv '535.270,event,first crack,195.0,interpolated,'

# A terminal that's named as the log is standard error too, but still gets its message.
python3 - > out <<'END'
import os, pty, subprocess
user, terminal = pty.openpty()
os.write(user, b"\x04\x04")  # Ctrl-D
command = [os.environ["PROGRAM"], "/dev/stdin"]
run = subprocess.run(command, stdin=terminal, stdout=terminal, stderr=terminal, timeout=60)
assert run.returncode == 2
os.close(terminal)
print(open(user).readline())
END
expect_text out "isn't a roast log"
