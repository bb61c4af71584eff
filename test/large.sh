#!/bin/sh
# Plans large rows with the built program, $PROGRAM, then carries out the printed moves on the file
# and checks the result against the limits, the printed loads and each rack's heaviest phase.
set -eu
. "$(dirname "$0")/rows.sh"

# A long row of full racks.
plain_row 30 42
check_plan 30 1100 5

# Far more racks than a row has, none of which can be made even.
plain_row 2000 4
check_plan 2000 7000 1

# The same, offsetting a rack that's all fixed.
echo store,array,2500,A,yes >> row.csv
check_plan 2001 7500 1 may_widen

# check_lopsided SEED MOVES: the fewest moves were worked out apart, by an exact search.
check_lopsided() {
  lopsided_row "$1"
  check_plan 11 200 13 may_widen
  grep -qx "OK: with $2 moves, the row is within both limits." out
}

check_lopsided 2 20
check_lopsided 9 18
check_lopsided 21 17

# The report is the same on every run.
mv out first
check_plan 11 200 13 may_widen
cmp first out

# In many of these racks, a large server has to trade places with a whole phase of small ones.
awk 'BEGIN {
  print "rack,server,amps,phase,fixed"
  for (r = 0; r < 30; r++) {
    printf "r%d,gpu,16,A,no\nr%d,db,8,C,yes\nstore,array%d,8,A,yes\n", r, r, r
    for (s = 0; s < 16; s++) {
      printf "r%d,web%d,%.3f,B,no\n", r, s, 0.7 + (r * 16 + s) * 37 % 600 / 1000
    }
  }
}' > row.csv
check_plan 31 500 30 may_widen
