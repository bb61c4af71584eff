#!/bin/sh
# Gets work orders from the built program, $PROGRAM, for twelve like racks that have little room. A
# rack can only shed a server from its heaviest phase by making several other moves too.
set -eu
. "$(dirname "$0")/rows.sh"

{
  echo rack,server,amps,phase,fixed
  for r in $(seq 12); do
    seq 5 | sed "s/.*/r$r,db-A&,3,A,no\nr$r,web-A&,2.5,A,no/"
    seq 2 | sed "s/.*/r$r,db-B&,3,B,no\nr$r,db-C&,3,C,no/"
    seq 8 | sed "s/.*/r$r,web-B&,2.5,B,no\nr$r,web-C&,2.5,C,no/"
  done
} > row.csv

# Each gets the fewest moves, as worked out apart.
check_work_order 12 350 4 20
check_work_order 12 350 5 18
check_work_order 12 350 6 16
check_work_order 12 350 8 15
check_work_order 12 350 10 11
