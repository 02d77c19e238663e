#!/bin/sh
set -eu
# Runs the built program, $PROGRAM, on the examples, with Python in its real sandbox.
example="$(dirname "$0")/../example"

"$PROGRAM" "$example/budget.csv" "$example/rates.csv" --flat 20 > report
diff "$example/report.txt" report

winter="$example/winter"
"$PROGRAM" "$winter/budget.csv" "$winter/rates.csv" --flat 12 --by-charge > report
diff "$winter/report.txt" report

code=0
"$PROGRAM" "$example/budget.csv" "$example/rates.csv" --flat 20 > /dev/full 2> errors || code=$?
test "$code" = 3
grep -q 'the report is incomplete' errors
