#!/bin/sh
# Runs the built program, with its Python, on the sample trips, and compares the whole report.
set -eu
samples=$(dirname "$0")/../samples

"$PROGRAM" "$samples/charts.json" "$samples/trips.json" > report
diff "$samples/report.txt" report

code=0
"$PROGRAM" "$samples/charts.json" "$samples/trips.json" > /dev/full 2> errors || code=$?
test "$code" = 3
grep -q 'the output is incomplete' errors
