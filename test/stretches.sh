#!/bin/sh
# Plans a thousand files that come in stretches of neighbours, with the built program, $PROGRAM.
set -eu

ms() { echo "$1" | awk -F '[:.]' '{ printf "%.0f\n", (($1 * 60 + $2) * 60 + $3) * 1000 + $4 }'; }

# Prints one of the plan's times in milliseconds. Column 4 is the winding, and 5 is the reading.
printed_ms() { ms "$(awk -v column="$1" '/^# this plan/ { print $column }' plan)"; }

# This takes about 2 seconds. The limit leaves room for a slow or busy machine.
make_plan() { timeout 15 "$PROGRAM" plan tape wanted > plan; }

# The plan may wind for at most 10% more than $1 milliseconds.
check_winding() {
  echo "it winds for $(printed_ms 4) ms, where $1 would do"
  [ $((10 * $(printed_ms 4))) -le $((11 * $1)) ]
}

# Asks for $1 stretches of $2 files, beginning every $3 files, and for one file in $4 of each. They
# could wind for $5.
check_scans() {
  grep -v '^# ' tape | awk -v count="$1" -v size="$2" -v apart="$3" -v step="$4" \
    '{ i = NR - 1 } i < count * apart && i % apart < size && i % step == 0 { print $1 }' > wanted
  [ "$(wc -l < wanted)" -eq 1000 ]
  make_plan
  check_winding "$(ms "$5")"
}

"$PROGRAM" catalogue > tape
check_scans 25 40 4100 1 0:03:20.778
check_scans 50 20 2000 1 0:05:36.194
check_scans 10 100 10000 1 0:01:55.380
check_scans 10 200 10000 2 0:05:34.724
