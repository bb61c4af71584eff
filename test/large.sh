#!/bin/sh
# Plans large rows with the built program, $PROGRAM, then carries out the printed moves on the file
# and checks the result against the limits, the printed loads and each rack's heaviest phase.
set -eu

# plain_row RACKS SERVERS
plain_row() {
  awk -v racks="$1" -v servers="$2" 'BEGIN {
    print "rack,server,amps,phase,fixed"
    x = 1
    for (r = 0; r < racks; r++) for (s = 0; s < servers; s++) {
      x = x * 16807 % 2147483647
      phase = substr("AAABBC", int(x / 4000) % 6 + 1, 1)
      printf "r%d,s%d,%.3f,%s,%s\n", r, s, 0.5 + x % 4000 / 1000, phase, x % 7 ? "no" : "yes"
    }
  }' > row.csv
}

# lopsided_row SEED: ten racks of twenty servers, which have to offset an all-fixed rack.
lopsided_row() {
  awk -v x="$1" 'function below(n) { x = x * 16807 % 2147483647; return int(x / 100) % n }
  BEGIN {
    print "rack,server,amps,phase,fixed"
    for (r = 0; r < 10; r++) for (s = 0; s < 20; s++) {
      draw = 0.6 + below(25) / 10
      phase = substr("AABC", below(4) + 1, 1)
      printf "r%d,s%d,%.1f,%s,%s\n", r, s, draw, phase, below(5) ? "no" : "yes"
    }
    printf "store,a,%d,A,yes\n", 20 + below(16)
    printf "store,b,%d,B,yes\n", below(20)
  }' > row.csv
}

# check_plan RACKS RATING BALANCE_LIMIT [may_widen]
# A rack's spread may only widen in a row that needs the last resort.
check_plan() {
  "$PROGRAM" plan row.csv --rating "$2" --balance-limit "$3" --timeout 1m > out 2> log
  grep -qx 'Failed searches: none' out

  awk -F '[ ,:]+' -v racks="$1" -v rating="$2" -v limit="$3" -v may_widen="${4:-}" '
    function refuse(why) { print why; exit 1 }
    function max(x, y) { return x > y ? x : y }
    function peak(of) { return max(load[of, "A"], max(load[of, "B"], load[of, "C"])) }
    function lightest(of) { return -max(-load[of, "A"], max(-load[of, "B"], -load[of, "C"])) }
    function spread(of) { return peak(of) - lightest(of) }
    function add(to, on, milliamps) {
      load[to, on] += milliamps
      load["row", on] += milliamps
    }
    function amps(milliamps) { return sprintf("%.3f", milliamps / 1000) }
    function loads(of) {
      return amps(load[of, "A"]) " " amps(load[of, "B"]) " " amps(load[of, "C"]) " " \
        amps(spread(of))
    }
    function expect_line(actual) {
      if (actual != $3 " " $4 " " $5 " " $6) refuse(place " has " actual ", but the report says" $0)
    }

    FILENAME == "row.csv" {
      if (FNR == 1) next
      draw[$1, $2] = int($3 * 1000 + 0.5); phase[$1, $2] = $4; fixed[$1, $2] = $5
      add($1, $4, draw[$1, $2])
      next
    }
    FNR == 1 { row_before = loads("row") }
    $1 == "Rack" {
      place = $2; before = loads(place); old_peak = peak(place); old_spread = spread(place)
    }
    $1 == "Row" { place = "row"; before = row_before }
    $2 == "move" {
      if (fixed[place, $3] != "no" || phase[place, $3] != $8) refuse("a bad move: " $0)
      phase[place, $3] = $10
      add(place, $8, -draw[place, $3])
      add(place, $10, draw[place, $3])
    }
    $2 == "before" { expect_line(before) }
    $2 == "after" {
      expect_line(loads(place))
      if (seen[place]++) refuse(place " is listed twice")
      if (place != "row" && (peak(place) > old_peak || (!may_widen && spread(place) > old_spread))) {
        refuse(place " is worse off")
      }
      tables++
    }
    END {
      if (tables != racks + 1) refuse("the report has " tables " tables of loads")
      if (peak("row") > rating * 1000) refuse("a phase is over the rating")
      if (spread("row") > limit * 1000) refuse("the row is out of balance")
    }' row.csv out
}

# A long row of full racks.
plain_row 30 42
check_plan 30 1100 5

# Far more racks than a row has, none of which can be made even.
plain_row 2000 4
check_plan 2000 7000 1

# The same, offsetting a rack that's all fixed.
echo store,array,2500,A,yes >> row.csv
check_plan 2001 7500 1 may_widen

# check_lopsided SEED MOVES: the fewest moves were worked out apart, by an exact search.
check_lopsided() {
  lopsided_row "$1"
  check_plan 11 200 13 may_widen
  grep -qx "OK: with $2 moves, the row is within both limits." out
}

check_lopsided 2 20
check_lopsided 9 18
check_lopsided 21 17

# The report is the same on every run.
mv out first
check_plan 11 200 13 may_widen
cmp first out
