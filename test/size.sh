#!/bin/sh
# Runs the built program on a large utility's year, and on one very long feeder.
set -eu

expect_row() {
  tr -s ' ' < out | grep -q "^$1" || { echo "expected '$1' in:"; head -20 out; exit 1; }
}

# 2,000 feeders of 100 sections, with 10 customers on each. Pairs of feeders are tied at their ends.
awk 'BEGIN {
  print "kind,name,feeder,customers,from,to"
  for (f = 0; f < 2000; f++) {
    if (f % 10 == 0) print "substation,Sub" f / 10 ",,,,"
    for (s = 0; s < 100; s++) {
      print "section,N" f "-" s ",F" f ",10,,"
      print "switch,S" f "-" s ",,," (s ? "N" f "-" s - 1 : "Sub" int(f / 10)) ",N" f "-" s
    }
    if (f % 2) print "tie,T" f ",,,N" f "-99,N" f - 1 "-99"
  }
}' > network.csv

# On 24 days, every other feeder has a fault in its middle. The 50 sections before the fault are
# back in 30 minutes, the 49 after it in 60, and the faulted one in 180: 46,200 customer minutes.
awk 'BEGIN {
  print "time,action,name"
  for (f = 1; f < 2000; f += 2) for (n = 0; n < 24; n++) {
    at = sprintf("2026-%02d-%02d %02d:%%02d:%02d,%%s\n", n % 12 + 1, (f + n) % 14 + (n < 12 ? 1 : 15), 10, f % 60)
    later = at; sub(/ 10:/, " 11:", later)
    last = at; sub(/ 10:/, " 13:", last)
    printf at, 0, "fault,N" f "-50"
    printf at, 0, "open,S" f "-0"
    printf at, 20, "open,S" f "-50"
    printf at, 30, "close,S" f "-0"
    printf at, 45, "open,S" f "-51"
    printf later, 0, "close,T" f
    printf last, 0, "repair,N" f "-50"
    printf last, 0, "close,S" f "-50"
    printf last, 10, "close,S" f "-51"
    printf last, 11, "open,T" f
  }
}' > log.csv

printf 'date,saidi\n2025-01-01,10\n2025-01-02,20\n' > history.csv
"$PROGRAM" report network.csv --log log.csv --history history.csv --multiple 2.5 --shortest 5m \
  > out 2> err
test ! -s err
expect_row 'With major event days 12.0000 554.4000 46.20 24,000,000 1,108,800,000.0'
expect_row 'F1999 1,000 24.0000 1108.8000 46.20'

# The same year with causes. Each breaker is written before its fault, so it's a trip that has to be
# searched from. A feeder's faults have a cause of their own, and feeder 1's is excluded.
awk -F, 'NR == 1 { print $0 ",cause"; next }
  $2 == "fault" { split($3, name, "-"); held = $0 ",Tree " name[1]; next }
  { print $0 ","; if (held) print held; held = "" }' log.csv > causes.csv
"$PROGRAM" report network.csv --log causes.csv --history history.csv --multiple 2.5 --shortest 5m \
  --by-cause --exclude 'tree n1' > out 2> err
test ! -s err
expect_row 'With major event days 11.9880 553.8456 46.20 23,976,000 1,107,691,200.0'
test "$(tr -s ' ' < out | grep -c '^tree n[0-9]* 0.0120 0.5544 46.20 ')" = 1000
expect_row 'tree n1 0.0120 0.5544 46.20 24,000 1,108,800.0'

# That year as 168 daily exports, latest first, each of which has the previous one's day too. Then
# one of them again, and a history that's given twice.
mv out whole
mkdir days
sed 1d causes.csv | sort -s -k1,1 | awk '
  function finish() {
    file = "days/" day ".csv"
    printf "time,action,name,cause\n" > file
    for (n = first; n < NR; n++) print rows[n] > file
    close(file)
    first = start; start = NR
  }
  NR == 1 { first = start = 1 }
  NR > 1 && $1 != day { finish() }
  { day = $1; rows[NR] = $0 }
  END { NR++; finish() }'
"$PROGRAM" report network.csv $(ls -r days | sed 's|^|--log days/|') --log days/2026-01-02.csv \
  --history history.csv --history history.csv --multiple 2.5 --shortest 5m \
  --by-cause --exclude 'tree n1' > out 2> err
cmp whole out
test "$(grep -c 'rows that repeat an earlier log' err)" = 168
grep -q 'history.csv: skipped 2 rows that repeat' err

# That year with no cause column and a note of two lines on every row, and then with its causes.
awk '{ print $0 ",\"see\nbelow\"" }' causes.csv | sed '1s/cause/code/' > notes.csv
"$PROGRAM" report network.csv --log notes.csv --log causes.csv --history history.csv \
  --multiple 2.5 --shortest 5m --by-cause --exclude 'tree n1' > out 2> err
cmp whole out
test "$(wc -l < err)" -eq 2
grep -q 'notes.csv:1: 240001 rows have a line break' err

# Every tie is left closed at the end of that year.
awk 'BEGIN { print "time,action,name"; for (f = 1; f < 2000; f += 2) print "2026-12-31 10:00,close,T" f }' \
  > ties.csv
"$PROGRAM" daily network.csv --log log.csv --log ties.csv --shortest 5m > out 2> err
test "$(grep -c 'is still closed' err)" = 1000

# A storm leaves 100,000 faults at once, which are repaired a second apart, so the warnings mustn't
# look at every fault after each event. Each breaker is closed onto its feeder's first fault.
awk 'BEGIN {
  print "time,action,name"
  for (f = 0; f < 2000; f++) {
    print "2026-06-01 10:00,open,S" f "-0\n2026-06-01 11:00,close,S" f "-0"
    for (s = 50; s < 100; s++) {
      print "2026-06-01 10:00,fault,N" f "-" s
      t = f * 50 + 99 - s
      printf "2026-06-%02d %02d:%02d:%02d,repair,N%d-%d\n", 2 + t / 86400, t / 3600 % 24, t / 60 % 60, t % 60, f, s
    }
  }
}' > storm.csv
"$PROGRAM" daily network.csv --log storm.csv --shortest 5m > out 2> err
test "$(grep -c 'N[0-9]*-50" stays joined to live line' err)" = 2000
test "$(wc -l < err)" -eq 2000

# One feeder of 200,000 sections loses its breaker for an hour. Then its last section is out for 10
# seconds of every minute for four weeks, which mustn't mean tracing the whole feeder each time.
awk 'BEGIN {
  print "kind,name,feeder,customers,from,to\nsubstation,N0,,,,"
  for (s = 1; s <= 200000; s++) print "section,N" s ",F,1,,\nswitch,S" s ",,,N" s - 1 ",N" s
}' > long.csv
awk 'BEGIN {
  print "time,action,name\n2026-01-01 00:00,open,S1\n2026-01-01 01:00,close,S1"
  for (m = 0; m < 28 * 1440; m++) {
    at = sprintf("2026-02-%02d %02d:%02d", m / 1440 + 1, m / 60 % 24, m % 60)
    print at ":00,open,S200000\n" at ":10,close,S200000"
  }
}' > long_log.csv
"$PROGRAM" daily long.csv --log long_log.csv --shortest 10s > out
expect_row '2026-01-01,60,200000,12000000.000'
expect_row '2026-02-28,0.0012,1440,240.000'

# Restored a year late by mistake, each of those sections has a very long outage. They share one
# warning, and the months in between get another.
printf 'time,action,name\n2026-01-01 00:00,open,S1\n2027-01-01 01:00,close,S1\n' > typo.csv
"$PROGRAM" daily long.csv --log typo.csv --shortest 5m > out 2> err
expect_row '2026-01-01,525660,200000,'
test "$(wc -l < err)" -eq 2
grep -q 'nothing is logged in 11 whole months.* 2026-02$' err
grep -q ' 200000 outages last more than 14 days.* on "N1"$' err

# A trip finds its fault at the far end of those sections.
printf '%s\n' time,action,name,cause '2026-01-01 00:00,open,S1,' '2026-01-01 00:00,fault,N200000,ice' \
  '2026-01-01 01:00,repair,N200000,' '2026-01-01 01:00,close,S1,' > trip.csv
"$PROGRAM" outages long.csv --log trip.csv --shortest 5m --by-cause > out
test "$(grep -c ',60.000,ice$' out)" = 200000
