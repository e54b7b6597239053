#!/bin/sh
# Runs the built program, with its Python, on the sample trips, and compares the whole report.
# Then it runs README.md's first example, makes its settlement and correction, and lets that trip
# wait instead.
set -eu
samples=$(dirname "$0")/../samples

"$PROGRAM" "$samples/charts.json" "$samples/trips.json" > report
diff "$samples/report.txt" report

"$PROGRAM" "$samples/charts.json" "$samples/late.json" > report
sed -n '/^\$ tmp.main samples/,/^```/p' "$samples/../README.md" | sed '1d;$d' | diff - report

code=0
"$PROGRAM" "$samples/charts.json" "$samples/trips.json" > /dev/full 2> errors || code=$?
test "$code" = 3
grep -q 'the output is incomplete' errors

settle() { "$PROGRAM" --settle ledger.csv "$samples/charts.json" "$samples/$1"; }

touch ledger.csv
for trips in canceled.json late.json late.json; do
  settle "$trips" > lines
  cat lines >> ledger.csv
done

diff - ledger.csv <<END
M1,West,top-up,2026-03-02,ZA,1,JFK,LAX,2469
M1,West,flown,2026-03-02,ZB,7,JFK,LAX,1235
M1,West,top-up,2026-03-02,ZA,1,JFK,LAX,-1235
END

code=0
settle trips.json > /dev/full 2> errors || code=$?
test "$code" = 3
grep -q 'the output is incomplete' errors

through() { "$PROGRAM" --settle new.csv --through "$1" "$samples/charts.json" "$samples/$2"; }

touch new.csv
through 2026-02-28 canceled.json > lines
test ! -s lines
through 2026-03-31 late.json > lines
diff - lines <<END
M1,West,flown,2026-03-02,ZB,7,JFK,LAX,1235
M1,West,top-up,2026-03-02,ZA,1,JFK,LAX,1234
END
