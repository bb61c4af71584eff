#!/bin/sh
# Runs the built program, $PROGRAM, in an empty folder.
set -eu

printf 'rack,server,amps,phase,fixed\nr1,web,1.5,A,no\nr1,db,1.5,A,yes\n' > row.csv
"$PROGRAM" plan row.csv --rating 1.5 --balance-limit 1.5 > out
grep -q 'move web (1.500 A) from phase A to B' out
