#!/bin/sh
# Gets back-outs for large rows from the built program, $PROGRAM, and follows them step by step.
set -eu
. "$(dirname "$0")/rows.sh"

# check_back_out RACKS RATING BALANCE_LIMIT: the option only adds a part to the report.
check_back_out() {
  check_plan "$1" "$2" "$3" may_widen --work-order
  mv out without
  check_plan "$1" "$2" "$3" may_widen '--work-order --back-out'
  sed -e '/^Back-out:/,/^$/d' -e '/^No back-out:/,/^$/d' out | cmp - without
}

plain_row 2000 4
check_back_out 2000 11000 1
grep -q '^Undo step 1,' undos

swaps_row
check_back_out 501 2000 0
grep -q '^  unplug' undos

check_back_out 501 1999.999 0
grep -q '^No back-out:' out
