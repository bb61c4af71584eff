#!/bin/sh
# Gets work orders for large rows from the built program, $PROGRAM, and follows them step by step.
set -eu
. "$(dirname "$0")/rows.sh"

# Twelve racks of thirty get the fewest moves, as worked out apart, and the same on every run.
plain_row 12 30
check_work_order 12 320 0.5 33
mv out first
check_work_order 12 320 0.5 33
cmp first out

lopsided_row 21
check_work_order 11 200 13 17

# This gets 2,858 moves without the option, and can't be done in fewer than 865.
plain_row 2000 4
check_work_order 2000 7000 1 950

swaps_row
check_work_order 501 1500 0 1000
