#!/bin/sh
# Plans large rows with the built program, $PROGRAM, then carries out the printed moves on the file
# and checks the result against the limits and the printed loads, and that no rack is worse off.
set -eu

# check_row RACKS SERVERS RATING BALANCE_LIMIT
check_row() {
  awk -v racks="$1" -v servers="$2" 'BEGIN {
    print "rack,server,amps,phase,fixed"
    x = 1
    for (r = 0; r < racks; r++) for (s = 0; s < servers; s++) {
      x = x * 16807 % 2147483647
      phase = substr("AAABBC", int(x / 4000) % 6 + 1, 1)
      printf "r%d,s%d,%.3f,%s,%s\n", r, s, 0.5 + x % 4000 / 1000, phase, x % 7 ? "no" : "yes"
    }
  }' > row.csv
  "$PROGRAM" plan row.csv --rating "$3" --balance-limit "$4" --timeout 1m > out 2> log
  grep -qx 'Failed searches: none' out

  awk -F '[ ,:]+' -v rating="$3" -v limit="$4" -v racks="$1" '
    function refuse(why) { print why; exit 1 }
    function max(x, y) { return x > y ? x : y }
    function peak(of) { return max(load[of, "A"], max(load[of, "B"], load[of, "C"])) }
    function lightest(of) { return -max(-load[of, "A"], max(-load[of, "B"], -load[of, "C"])) }
    function spread(of) { return peak(of) - lightest(of) }
    function add(to, on, milliamps) {
      load[to, on] += milliamps
      load["row", on] += milliamps
    }
    function amps(milliamps) { return sprintf("%.3f", milliamps / 1000) }
    function loads(of) {
      return amps(load[of, "A"]) " " amps(load[of, "B"]) " " amps(load[of, "C"]) " " \
        amps(spread(of))
    }
    function expect_line(actual) {
      if (actual != $3 " " $4 " " $5 " " $6) refuse(place " has " actual ", but the report says" $0)
    }

    FILENAME == "row.csv" {
      if (FNR == 1) next
      draw[$1, $2] = int($3 * 1000 + 0.5); phase[$1, $2] = $4; fixed[$1, $2] = $5
      add($1, $4, draw[$1, $2])
      next
    }
    FNR == 1 { row_before = loads("row") }
    $1 == "Rack" {
      place = $2; before = loads(place); old_peak = peak(place); old_spread = spread(place)
    }
    $1 == "Row" { place = "row"; before = row_before }
    $2 == "move" {
      if (fixed[place, $3] != "no" || phase[place, $3] != $8) refuse("a bad move: " $0)
      phase[place, $3] = $10
      add(place, $8, -draw[place, $3])
      add(place, $10, draw[place, $3])
    }
    $2 == "before" { expect_line(before) }
    $2 == "after" {
      expect_line(loads(place))
      if (seen[place]++) refuse(place " is listed twice")
      if (place != "row" && (peak(place) > old_peak || spread(place) > old_spread)) {
        refuse(place " is worse off")
      }
      tables++
    }
    END {
      if (tables != racks + 1) refuse("the report has " tables " tables of loads")
      if (peak("row") > rating * 1000) refuse("a phase is over the rating")
      if (spread("row") > limit * 1000) refuse("the row is out of balance")
    }' row.csv out
}

check_row 30 42 1100 5    # a long row of full racks
check_row 2000 4 7000 1   # far more racks than a row has, none of which can be made even
