#!/bin/sh
# Runs the built program, $PROGRAM, in an empty folder.
set -eu

printf 'rack,server,amps,phase,fixed\nr1,web,1.5,A,no\n' > row.csv
"$PROGRAM" plan row.csv | grep -q 'A 1.500'
