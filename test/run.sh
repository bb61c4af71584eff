#!/bin/sh
# Runs the built program, $PROGRAM, with real search processes that hang or are killed.
set -eu

expect_line() { grep -qxF -- "$2" "$1" || { echo "expected '$2' in $1:"; cat "$1"; exit 1; }; }

# Waits up to 30 seconds for a command to succeed.
wait_for() {
  for _ in $(seq 300); do
    if "$@"; then return; fi
    sleep 0.1
  done
  echo "still not true: $*"
  exit 1
}

find_search() { search=$(pgrep -P "$planner" -f 'exe search'); }
search_has_ended() { ! grep -qs '^State:.[RSD]' "/proc/$search/status"; }

# The first rack would take minutes to search, and the second takes no time.
{
  echo rack,server,amps,phase,fixed
  seq 300000 | sed 's/.*/huge,s&,0.001,A,no/'
  printf 'small,web,200,B,no\nsmall,db,200,B,yes\n'
} > row.csv
limits='--rating 300 --balance-limit 100'

expect_only_small_rack_moved() {
  expect_line out 'Rack huge: no moves, as its search failed'
  expect_line out '  move web (200.000 A) from phase B to C'
  expect_line out 'OK: with 1 move, the row is within both limits.'
}

"$PROGRAM" plan row.csv $limits --timeout 3s > out 2> log
expect_line out '  huge timed out'
expect_line log 'warn: search timed out rack="huge"'
expect_only_small_rack_moved

# Starts a run in the background, and finds the process that's searching the huge rack.
start_planner() {
  "$PROGRAM" plan row.csv $limits --timeout 1m --jobs 1 > out 2> log &
  planner=$!
  trap 'kill $planner 2> /dev/null || true' EXIT
  wait_for find_search
}

start_planner
kill -KILL "$search"
wait "$planner"
expect_line out '  huge crashed (signal 9)'
expect_line log 'warn: search crashed rack="huge" reason="signal 9"'
expect_only_small_rack_moved

# A search doesn't outlive the run that started it.
start_planner
kill -KILL "$planner"
wait_for search_has_ended
trap - EXIT
