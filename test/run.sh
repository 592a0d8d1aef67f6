#!/bin/sh
# Runs the built program, $PROGRAM, on the files in example/. It runs in an empty folder.
set -eu

example="$(dirname "$0")/../example"

code=0
"$PROGRAM" "$example/bookings.csv" "$example/timetable.csv" "$example/walks.csv" \
  --date 2027-01-07 > out || code=$?
diff "$example/output.txt" out
test "$code" = 1

# A sheet that couldn't be written mustn't look like a finished run.
if [ -w /dev/full ]; then
  code=0
  "$PROGRAM" "$example/bookings.csv" "$example/timetable.csv" "$example/walks.csv" \
    --date 2027-01-07 > /dev/full 2> err || code=$?
  test "$code" = 3
  grep -q 'the output is incomplete' err
fi
