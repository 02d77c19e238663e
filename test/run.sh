#!/bin/sh
set -eu
# Runs the built program, $PROGRAM, on the example, with Python in its real sandbox.
example="$(dirname "$0")/../example"

"$PROGRAM" "$example/budget.csv" "$example/rates.csv" --flat 20 > report
diff "$example/report.txt" report

code=0
"$PROGRAM" "$example/budget.csv" "$example/rates.csv" --flat 20 > /dev/full 2> errors || code=$?
test "$code" = 3
grep -q 'the report is incomplete' errors
