#!/bin/sh
# However the polls or the events reach the built program, $PROGRAM, and whatever --out calls their
# file, the chart doesn't replace them. It runs in an empty folder.
set -eu

printf 'pollster,start,end,sample,Red\nAcme,2027-01-01,2027-01-03,1000,44\n' > polls.kept
printf 'date,label\n2027-01-02,Debate\n' > events.kept
ln -s input link

failures=0
try() {
  kept=$1
  command=$2
  for out in input ./input link hard_link; do
    cp "$kept" input
    ln -f input hard_link
    code=0
    sh -c "$command --out $out" 2> err || code=$?
    if [ "$code" != 2 ] || ! grep -q 'would overwrite' err || ! cmp -s "$kept" "$out"; then
      echo "$command --out $out: wasn't refused (exit code $code)"
      failures=$((failures + 1))
    fi
  done

  # Any other file is replaced, even one of the same size.
  tr a-z A-Z < "$kept" > other
  cp "$kept" input
  sh -c "$command --out other"
  grep -q '</svg>' other
}

try polls.kept '"$PROGRAM" input'
try polls.kept '"$PROGRAM" link'
try polls.kept '"$PROGRAM" - < input'
try polls.kept '"$PROGRAM" /dev/stdin < input'
try polls.kept 'cat input | "$PROGRAM" -'
try events.kept '"$PROGRAM" polls.kept --events input'
try events.kept '"$PROGRAM" polls.kept --events link'
try events.kept 'cat input | "$PROGRAM" polls.kept --events /dev/stdin'
test "$failures" = 0
