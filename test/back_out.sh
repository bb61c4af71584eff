#!/bin/sh
# Gets back-outs for large rows from the built program, $PROGRAM, and follows them step by step.
set -eu
. "$(dirname "$0")/rows.sh"

# add_back_out RACKS RATING BALANCE_LIMIT: the option only adds a part to the report.
add_back_out() {
  check_plan "$1" "$2" "$3" may_widen --work-order
  "$PROGRAM" plan row.csv --rating "$2" --balance-limit "$3" --timeout 1m --work-order --back-out \
    > both 2> log
  sed -e '/^Back-out:/,/^$/d' -e '/^No back-out:/,/^$/d' both | cmp - out
}

# check_back_out RACKS RATING BALANCE_LIMIT
# Each undo has to put its server back as its step found it, so that any of them can be the first.
check_back_out() {
  add_back_out "$@"
  sed -n '/^Back-out:/,/^$/p' both > undos

  awk -F '[ ,:]+' -v rating="$2" '
    function refuse(why) { print why; exit 1 }
    function amps(on) { return sprintf("%.3f", load[on] / 1000) }
    function put(server, on) {
      load[phase[server]] -= draw[server]
      load[on] += draw[server]
      phase[server] = on
    }

    FILENAME == "row.csv" { draw[$1, $2] = int($3 * 1000 + 0.5); put($1 SUBSEP $2, $4); next }
    $1 == "Step" { done++; rack = $4 }
    $1 == "Undo" { rack = $5; if ($3 != done) refuse("out of order: " $0) }
    $2 == "move" || $2 == "unplug" || $2 == "plug" {
      server = rack SUBSEP $3
      from = $2 == "plug" ? "off" : $8
      to = $2 == "unplug" ? "off" : $NF
      if (phase[server] != from) refuse("a bad step: " $0)
      put(server, to)
      if (to != "off" && load[to] > rating * 1000) refuse("an unsafe step: " $0)
      if (FILENAME == "steps") found[done] = server SUBSEP from
      else if (found[done--] != server SUBSEP to) refuse("a bad undo: " $0)
    }
    $2 == "row" && amps("A") " " amps("B") " " amps("C") != $5 " " $7 " " $9 {
      refuse("wrong loads:" $0)
    }
    END { if (done || !(1 in found)) refuse("the work is not undone") }' row.csv steps undos
}

plain_row 2000 4
check_back_out 2000 11000 1

# Every rack needs a swap, in which a server waits. Phase A starts at 2,000 A.
{
  echo rack,server,amps,phase,fixed
  seq 500 | sed 's/.*/r&,a,3,A,no\nr&,b,2,B,no\nr&,c,3,C,yes/'
  echo store,array,500,A,yes
} > row.csv
check_back_out 501 2000 0
grep -q '^  unplug' undos

add_back_out 501 1999.999 0
grep -q '^No back-out:' both
