#!/bin/sh
# Runs the built program, $PROGRAM, on the README's example.
set -eu
example=$(dirname "$0")/../example

code=0
"$PROGRAM" --clock-uncertainty 2s "$example/db-a.csv" "$example/db-b.csv" > out || code=$?
test "$code" = 1
diff "$example/report.txt" out

# A report that can't be written mustn't pass for one that was.
if [ -c /dev/full ]; then
  code=0
  "$PROGRAM" --clock-uncertainty 2s "$example/db-a.csv" > /dev/full 2> err || code=$?
  test "$code" = 3
  grep -q 'the report is incomplete' err
fi

"$PROGRAM" --help > out
grep -q usage out
