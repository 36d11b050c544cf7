#!/bin/sh
# Runs the built program, $PROGRAM, on far more than a newsroom has, and on the extremes of each
# column. It runs in an empty folder.
set -eu

# 20,160 polls of 6 parties by 100 pollsters, over 20 years.
awk 'BEGIN {
  srand(1)
  print "pollster,start,end,sample,A,B,C,D,E,F"
  for (year = 2000; year < 2020; year++) for (month = 1; month <= 12; month++) for (n = 0; n < 84; n++) {
    day = n % 24 + 1
    pollster = count++ % 100
    printf "P%d,%d-%02d-%02d,%d-%02d-%02d,%d", pollster, year, month, day, year, month, day + 3, 500 + n * 20
    for (party = 0; party < 6; party++) printf ",%.1f", 30 / (party + 1) + pollster % 3 + 2 * rand()
    print ""
  }
}' > many.csv
"$PROGRAM" many.csv --out many.svg
test "$(grep -c '<circle' many.svg)" = 120960
grep -q '>A leads B by 1[45]\.[0-9] points' many.svg

# The last year's 1,008 polls, and what has changed in it.
"$PROGRAM" many.csv --as-of 2019-12-31 --since 2018-12-31 --from 2019-01-01 --out year.svg
test "$(grep -c '<circle' year.svg)" = 6048
grep -q '19,152 earlier polls also count' year.svg
grep -q 'No clear change since 31 Dec 2018' year.svg

# Every poll again in another spelling, with a Hebrew party that's dropped in the last days.
sed -e '1s/,A,/,א,/' -e '/,2019-12-2[2-4],2019/s/^\(\([^,]*,\)\{4\}\)[^,]*/\1/' many.csv > dropped.csv
{ cat dropped.csv; sed -e 1d -e 's/^P/ṕ/' dropped.csv; } | "$PROGRAM" - --out dropped.svg
grep -q '>20,160 polls from 100 pollsters' dropped.svg
grep -q '>B leads C by .* Left out for lack of recent polls: .*א' dropped.svg

cat > extremes.csv <<END
pollster,start,end,sample,A,B
First,0000-01-01,0000-01-01,1,0,100
Last,9999-12-31,9999-12-31,10000000000,100,0
Slow,0000-01-01,9999-12-31,10000000000,50,50
Slow,0000-01-02,9999-12-31,10000000000,50,50
END
"$PROGRAM" extremes.csv --max-share 1 --out extremes.svg
test "$(grep -c '<circle' extremes.svg)" = 8
grep -q '>100.0% A<' extremes.svg

"$PROGRAM" extremes.csv --from 9999-12-31 --since 0000-01-01 --out last_day.svg
test "$(grep -c '<circle' last_day.svg)" = 2
"$PROGRAM" extremes.csv --as-of 9999-12-31 --since 0000-01-01 --table --out extremes_table.csv
grep -q '^A,9999-12-31,100.0,.*,yes,100.0,.*,yes$' extremes_table.csv

# The same in whole numbers.
"$PROGRAM" many.csv --whole --since 2018-12-31 --out whole.svg
test "$(grep -c '<circle' whole.svg)" = 120960
grep -q '>A leads B by 1[456] points (±2). No clear change since 31 Dec 2018' whole.svg
"$PROGRAM" extremes.csv --whole --since 0000-01-01 --table --out whole_table.csv
grep -q '^A,9999-12-31,100,[0-9]*,yes,100,[0-9]*,yes$' whole_table.csv
