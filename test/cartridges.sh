#!/bin/sh
# Plans recalls from made-up cartridges with the built program, $PROGRAM, and replays what it prints.
set -eu
. "$(dirname "$0")/helpers.sh"

tab=$(printf '\t')

# Makes up $1 cartridges, and asks for a thousand files from them.
make_up() {
  "$PROGRAM" catalogue --cartridges "$1" > tapes
  "$PROGRAM" sample tapes > wanted
  awk -F '\t' 'NR == FNR { wanted[$1]; next } $1 in wanted' wanted tapes > by_address
  [ "$(cut -f 4 by_address | uniq)" = "$(seq -f 'ICE%03g' "$1")" ]
}

# Plans for $1 drives within $2 seconds, and checks the rules that must hold.
check_plan() {
  timeout "$2" "$PROGRAM" plan --drives "$1" tapes wanted > plan

  # Each file is there once, under its own cartridge.
  cut -f 1,4 by_address | sort > expected
  awk -v OFS="$tab" '/^# ICE/ { label = $2 } /^[^#]/ { print $1, label }' plan | sort | cmp - expected

  # A visit begins once its drive and its cartridge have ended their last.
  grep '^# ICE' plan | while read -r _ label _ _ drive _ from _ to; do
    echo "$label $drive $(ms "$from") $(ms "$to")"
  done | awk '$3 < busy[$1] || $3 < busy[$2] { exit 1 } { busy[$1] = busy[$2] = $4 }'

  # The wanted files' own lines are enough of a catalogue, and are much quicker to read.
  [ "$("$PROGRAM" replay --drives "$1" by_address plan)" = "$(printed 'this plan' finish)" ]
  [ "$("$PROGRAM" replay --drives "$1" by_address by_address)" = "$(printed 'address order' finish)" ]
  [ "$("$PROGRAM" replay --drives "$1" by_address wanted)" = "$(printed 'request order' finish)" ]

  [ "$(printed_ms 'this plan' finish)" -le "$(printed_ms 'address order' finish)" ]
  [ "$(printed_ms 'this plan' finish)" -le "$(printed_ms 'request order' finish)" ]
}

# Each plan takes a second or two. The limits leave room for a slow or busy machine.
make_up 12
check_plan 4 15

# A visit has the route that its files get on a tape with no label.
awk -F '\t' '$4 == "ICE007"' by_address | cut -f 1-3 > alone
cut -f 1 alone | grep -Fxf - wanted | "$PROGRAM" plan alone - | grep '^[^#]' > expected
awk '/^# ICE/ { label = $2 } /^[^#]/ && label == "ICE007"' plan | cmp - expected

# Eight cartridges have the most orders to search.
make_up 8
check_plan 3 15
check_plan 64 15

# This is the largest catalogue that can be made up, and takes about 4 seconds to read.
make_up 64
check_plan 64 120
