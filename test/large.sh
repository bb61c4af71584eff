#!/bin/sh
# Plans large rows with the built program, $PROGRAM, then carries out the printed moves on the file
# and checks the result against the limits.
set -eu

# check_row RACKS SERVERS RATING BALANCE_LIMIT
check_row() {
  awk -v racks="$1" -v servers="$2" 'BEGIN {
    print "rack,server,amps,phase,fixed"
    x = 1
    for (r = 0; r < racks; r++) for (s = 0; s < servers; s++) {
      x = x * 16807 % 2147483647
      phase = substr("AAABBC", int(x / 4000) % 6 + 1, 1)
      printf "r%d,s%d,%.3f,%s,%s\n", r, s, 0.5 + x % 4000 / 1000, phase, x % 7 ? "no" : "yes"
    }
  }' > row.csv
  "$PROGRAM" plan row.csv --rating "$3" --balance-limit "$4" --timeout 1m > out 2> log
  grep -qx 'Failed searches: none' out

  awk -F '[ ,:]+' -v rating="$3" -v limit="$4" '
    function refuse(why) { print why; exit 1 }
    FILENAME == "row.csv" {
      if (FNR > 1) { draw[$1, $2] = int($3 * 1000 + 0.5); phase[$1, $2] = $4; fixed[$1, $2] = $5 }
      next
    }
    $1 == "Rack" { rack = $2 }
    $2 == "move" {
      if (fixed[rack, $3] != "no" || phase[rack, $3] != $8) refuse("a bad move: " $0)
      phase[rack, $3] = $10
    }
    $2 == "after" { printed = $3 " " $4 " " $5 }
    END {
      for (server in draw) load[phase[server]] += draw[server]
      for (p in load) {
        if (load[p] > rating * 1000) refuse("phase " p " is over the rating")
        for (q in load) if (load[p] - load[q] > limit * 1000) refuse("the row is out of balance")
      }
      actual = sprintf("%.3f %.3f %.3f", load["A"] / 1000, load["B"] / 1000, load["C"] / 1000)
      if (actual != printed) refuse("the report says " printed ", but the moves give " actual)
    }' row.csv out
}

check_row 30 42 1100 5    # a long row of full racks
check_row 2000 4 7000 1   # far more racks than a row has, none of which can be made even
