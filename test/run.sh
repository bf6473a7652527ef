#!/bin/sh
# Runs the README's example as it's written there, and compares what it prints with what's shown.
set -eu
project=$(dirname "$0")/..
cp -R "$project/example" example
mkdir out
ln -s "$PROGRAM" out/reliability

sed -n '/^    out\/reliability report/,/^$/p' "$project/README.md" > command.sh
sh command.sh > stdout 2> stderr
sed -n '/^```text$/,/^```$/p' "$project/README.md" | sed '1d;$d' > shown
sed -n 1p shown | diff - stderr
sed 1d shown | diff - stdout

# A mistake prints no figures at all.
grep -v 'close,S1' example/log.csv > log.csv
code=0
"$PROGRAM" daily example/network.csv --log log.csv --shortest 5m > stdout 2> stderr || code=$?
test "$code" = 1
test ! -s stdout
grep -q '"Orchard" lost power on 2026-07-20' stderr
