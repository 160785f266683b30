#!/bin/sh
# Runs the built program, $PROGRAM, on the README's example.
set -eu
example=$(dirname "$0")/../example

code=0
"$PROGRAM" --clock-uncertainty 2s "$example/db-a.csv" "$example/db-b.csv" > out || code=$?
test "$code" = 1
diff "$example/report.txt" out

"$PROGRAM" --help > out
grep -q usage out
