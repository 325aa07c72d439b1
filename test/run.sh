#!/bin/sh
# Tests the output and exit codes of the built program, $PROGRAM. It runs in an empty folder.
set -eu

# Runs a command, saves what it prints in the files out and err, and checks its exit code.
expect_exit() {
  expected_code=$1
  shift
  code=0
  "$@" > out 2> err || code=$?
  if [ "$code" != "$expected_code" ]; then
    echo "$*: expected exit code $expected_code, but got $code: $(cat err)"
    exit 1
  fi
}

expect_text() {
  grep -qF -- "$2" "$1" || { echo "expected '$2' in $1, but got: $(cat "$1")"; exit 1; }
}

examples=$(dirname "$0")/../examples

expect_exit 0 "$PROGRAM" "$examples/monday.csv" "$examples/desk.json"
expect_text out 'Understaffed: never'

# A tight limit takes under a second, though the plan without it would have 100,000 shifts.
expect_exit 1 sh -c 'ulimit -t 1; exec "$@"' sh "$PROGRAM" "$examples/monday.csv" \
  "$examples/desk.json" --backlog 1000000000 --max-backlog 0 --max-people 20
expect_text out 'Shifts: 20, for 160:00 hours in all'

expect_exit 2 "$PROGRAM" missing "$examples/desk.json"
expect_text err 'no such file or folder'

# Where there's a device that's always full, a report that's sent to it is lost.
if [ -c /dev/full ]; then
  expect_exit 3 sh -c '"$@" > /dev/full' sh "$PROGRAM" "$examples/monday.csv" "$examples/desk.json"
  expect_text err 'the report is incomplete'
fi

expect_exit 0 "$PROGRAM" --help
expect_text out usage
expect_text out --no-breaks
