# Makes large rows and checks their reports, for the other scripts.

# plain_row RACKS SERVERS
plain_row() {
  awk -v racks="$1" -v servers="$2" 'BEGIN {
    print "rack,server,amps,phase,fixed"
    x = 1
    for (r = 0; r < racks; r++) for (s = 0; s < servers; s++) {
      x = x * 16807 % 2147483647
      phase = substr("AAABBC", int(x / 4000) % 6 + 1, 1)
      printf "r%d,s%d,%.3f,%s,%s\n", r, s, 0.5 + x % 4000 / 1000, phase, x % 7 ? "no" : "yes"
    }
  }' > row.csv
}

# lopsided_row SEED: ten racks of twenty servers, which have to offset an all-fixed rack.
lopsided_row() {
  awk -v x="$1" 'function below(n) { x = x * 16807 % 2147483647; return int(x / 100) % n }
  BEGIN {
    print "rack,server,amps,phase,fixed"
    for (r = 0; r < 10; r++) for (s = 0; s < 20; s++) {
      draw = 0.6 + below(25) / 10
      phase = substr("AABC", below(4) + 1, 1)
      printf "r%d,s%d,%.1f,%s,%s\n", r, s, draw, phase, below(5) ? "no" : "yes"
    }
    printf "store,a,%d,A,yes\n", 20 + below(16)
    printf "store,b,%d,B,yes\n", below(20)
  }' > row.csv
}

# swaps_row: each of 500 racks needs a swap, in which a server waits. Phase A starts at 2,000 A.
swaps_row() {
  {
    echo rack,server,amps,phase,fixed
    seq 500 | sed 's/.*/r&,a,3,A,no\nr&,b,2,B,no\nr&,c,3,C,yes/'
    echo store,array,500,A,yes
  } > row.csv
}

# check_plan RACKS RATING BALANCE_LIMIT [may_widen [OPTIONS]]
# A rack's spread may only widen in a work order, or in a row that needs the last resort.
check_plan() {
  "$PROGRAM" plan row.csv --rating "$2" --balance-limit "$3" --timeout 1m ${5:-} > out 2> log
  grep -qx 'Failed searches: none' out
  follow_report "$@"
}

# follow_report RACKS RATING BALANCE_LIMIT [may_widen]: carries out the report in `out` on row.csv.
# A work order's steps are done first, then the tables are checked against what they leave, and then
# any back-out is followed.
follow_report() {
  sed -n '/^Work order/,/^$/p' out > steps
  sed -n '/^Back-out:/,/^$/p' out > undos
  sed -e '/^Work order/,/^$/d' -e '/^Back-out:/,/^$/d' out > tables

  awk -F '[ ,:]+' -v racks="$1" -v rating="$2" -v limit="$3" -v may_widen="${4:-}" '
    function refuse(why) { print why; exit 1 }
    function max(x, y) { return x > y ? x : y }
    function peak(of) { return max(load[of, "A"], max(load[of, "B"], load[of, "C"])) }
    function lightest(of) { return -max(-load[of, "A"], max(-load[of, "B"], -load[of, "C"])) }
    function spread(of) { return peak(of) - lightest(of) }
    function add(to, on, milliamps) {
      load[to, on] += milliamps
      load["row", on] += milliamps
    }
    function amps(milliamps) { return sprintf("%.3f", milliamps / 1000) }
    function loads(of) {
      return amps(load[of, "A"]) " " amps(load[of, "B"]) " " amps(load[of, "C"]) " " \
        amps(spread(of))
    }
    function expect_line(actual) {
      if (actual != $3 " " $4 " " $5 " " $6) refuse(place " has " actual ", but the report says" $0)
    }

    FILENAME == "row.csv" {
      if (FNR == 1) next
      draw[$1, $2] = int($3 * 1000 + 0.5); phase[$1, $2] = $4; fixed[$1, $2] = $5
      add($1, $4, draw[$1, $2])
      places[$1]; places["row"]
      next
    }
    !started++ {
      for (of in places) { before[of] = loads(of); old_peak[of] = peak(of); old_spread[of] = spread(of) }
    }
    $1 == "Rack" { place = $2 }
    $1 == "Row" { place = "row" }
    $1 == "Step" { place = $4; done++ }
    $1 == "Back-out" { has_back_out = 1 }
    $1 == "Undo" { place = $5; if ($3 != done) refuse("out of order: " $0) }
    $2 == "move" || $2 == "unplug" || $2 == "plug" {
      server = place SUBSEP $3
      from = $2 == "plug" ? "off" : $8
      to = $2 == "unplug" ? "off" : $NF
      if (fixed[server] != "no" || phase[server] != from) refuse("a bad step: " $0)
      phase[server] = to
      add(place, from, -draw[server])
      add(place, to, draw[server])
      off += (to == "off") - (from == "off")

      is_safe = load["row", to] <= rating * 1000 && load[place, to] <= old_peak[place]
      if (FILENAME != "tables" && to != "off" && !is_safe) refuse("an unsafe step: " $0)

      # Each undo has to put its server back as its step found it, so that any can be the first.
      if (FILENAME == "undos") {
        if (found[done--] != server SUBSEP to) refuse("a bad undo: " $0)
      } else {
        if (to != "off" && moved[server]++) refuse("a second move: " $0)
        found[done] = server SUBSEP from
      }
    }
    $2 == "row" && index(loads("row"), $5 " " $7 " " $9 " ") != 1 { refuse("wrong loads:" $0) }
    $2 == "before" { expect_line(before[place]) }
    $2 == "after" {
      expect_line(loads(place))
      if (seen[place]++) refuse(place " is listed twice")
      is_wider = !may_widen && spread(place) > old_spread[place]
      if (place != "row" && (peak(place) > old_peak[place] || is_wider)) {
        refuse(place " is worse off")
      }
      tables++
    }
    $2 == "after" && place == "row" {
      if (off) refuse("a server is left unplugged")
      if (peak("row") > rating * 1000) refuse("a phase is over the rating")
      if (spread("row") > limit * 1000) refuse("the row is out of balance")
    }
    END {
      if (tables != racks + 1 || !seen["row"]) refuse("the report has " tables " tables of loads")
      if (has_back_out && done) refuse("the work is not undone")
    }' row.csv steps tables undos
}

# check_work_order RACKS RATING BALANCE_LIMIT MOST_MOVES
check_work_order() {
  check_plan "$1" "$2" "$3" may_widen --work-order
  moves=$(grep -c -e '^  move' -e '^  plug' steps)
  [ "$moves" -le "$4" ] || { echo "$moves moves, where $4 would do"; exit 1; }
}
