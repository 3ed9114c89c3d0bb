#!/bin/sh
# Plans a thousand files that lie as the made-up tape's never do, with the built program, $PROGRAM.
set -eu
. "$(dirname "$0")/helpers.sh"

# File i, from 0 to 999, has the address $3 and the size $4, which are awk expressions. The plan has
# to wind for less than $2 minutes. Each takes 2 or 3 seconds, and the limit allows for a slow or
# busy machine.
check_tape() {
  echo "$1"
  awk "BEGIN { for (n = 0; n < 1000; n++) { i = n * 337 % 1000; printf \"f%d\t%d\t%d\n\", i, $3, $4 } }" > tape
  timeout 15 "$PROGRAM" plan tape tape > plan

  cut -f 1 tape | sort > expected
  grep '^f' plan | cut -f 1 | sort | cmp - expected
  [ "$("$PROGRAM" replay tape plan)" = "$(printed 'this plan' total)" ]
  [ "$(printed_ms 'this plan' winding)" -lt $(($2 * 60000)) ]
}

# Every hop ties, and costs two reversals, so no order is better than another.
check_tape 'all in one place' 84 '5' '10'

# This is the slowest kind for a descent.
check_tape 'overlapping' 35 'i * 3' '500'

# Winding tells the index of starts nothing here, so it has to price every hop.
check_tape 'side by side' 15 'i % 104 * 100000 + 25000 + int(i / 104)' '1'

check_tape 'all read outward' 60 'i % 104 * 100000 + i * 7919 % 49000' '180'
check_tape 'over the ends of wraps' 60 '(i % 207 + 1) * 50000 - i * 31 % 100' '100'
check_tape 'filling the tape' 1 'i * 10400' '10400'

# This is the slowest kind for a matching: each file that chooses a follower displaces many others.
check_tape 'all wanting the same followers' 1040 'i * 10' '25000 + i * 7'
