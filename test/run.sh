#!/bin/sh
# Runs the built program on the files in example/, and compares its report with the README's.
set -eu
project=$(dirname "$0")/..
example=$project/example

"$PROGRAM" report "$example/network.csv" --log "$example/log.csv" \
  --history "$example/history.csv" --multiple 2.5 --shortest 5m \
  --from 2026-01-01 --to 2026-12-31 --zone America/Chicago > out 2> err
sed -n '/^```text$/,/^```$/p' "$project/README.md" | sed '1d;$d' > expected
diff expected out
test "$(wc -l < err)" -eq 1
grep -q 'nothing is logged in 9 whole months.* 2026-01$' err

# A mistake prints no figures at all.
grep -v 'close,S1' "$example/log.csv" > log.csv
code=0
"$PROGRAM" daily "$example/network.csv" --log log.csv --shortest 5m > out 2> err || code=$?
test "$code" = 1
test ! -s out
grep -q '"Orchard" lost power on 2026-07-20' err
