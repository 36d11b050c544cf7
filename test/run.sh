#!/bin/sh
# Tests the output and exit codes of the built program, $PROGRAM. It runs in an empty folder.
set -eu

# Runs a command, saves what it prints in the files out and err, and checks its exit code.
expect_exit() {
  expected_code=$1
  shift
  code=0
  "$@" > out 2> err || code=$?
  if [ "$code" != "$expected_code" ]; then
    echo "$*: expected exit code $expected_code, but got $code: $(cat err)"
    exit 1
  fi
}

expect_text() {
  grep -qF -- "$2" "$1" || { echo "expected '$2' in $1, but got: $(cat "$1")"; exit 1; }
}

cat > polls.csv <<END
pollster,start,end,sample,method,Red,Blue
Acme,2027-01-01,2027-01-03,1000,phone,44,36
Best,2027-01-04,2027-01-05,2000,online,45.5,35
END
expect_exit 0 "$PROGRAM" polls.csv --out chart.svg
expect_text chart.svg 'Red 45.5%: Best, online, 4 Jan 2027 to 5 Jan 2027, sample 2,000'

# Entering every poll twice changes nothing.
{ cat polls.csv; tail -n +2 polls.csv; } | expect_exit 0 "$PROGRAM" -
cmp chart.svg out

# The chart doesn't replace the polls that came on standard input.
cp polls.csv kept.csv
expect_exit 2 "$PROGRAM" - --out polls.csv < polls.csv
cmp polls.csv kept.csv

expect_exit 2 "$PROGRAM" missing
expect_text err 'no such file or folder'

expect_exit 0 "$PROGRAM" --help
expect_text out usage
