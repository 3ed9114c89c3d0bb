#!/bin/sh
# Plans recalls from made-up cartridges with the built program, $PROGRAM, and replays what it prints.
set -eu

tab=$(printf '\t')

# Prints a row's finish from the plan's comparison.
printed() { awk -v row="# $1 " 'index($0, row) == 1 { print $7 }' plan; }

ms() { echo "$1" | awk -F '[:.]' '{ printf "%.0f\n", (($1 * 60 + $2) * 60 + $3) * 1000 + $4 }'; }

# Makes up $1 cartridges, and asks for a thousand files from them.
make_up() {
  "$PROGRAM" catalogue --cartridges "$1" > tapes
  "$PROGRAM" sample tapes > wanted
  awk -F '\t' 'NR == FNR { wanted[$1]; next } $1 in wanted' wanted tapes > by_address
  [ "$(cut -f 4 by_address | uniq)" = "$(seq -f 'ICE%03g' "$1")" ]
}

# Plans for $1 drives within $2 seconds, and checks the rules that must hold.
check_plan() {
  timeout "$2" "$PROGRAM" plan --drives "$1" tapes wanted > plan

  # Each file is there once, under its own cartridge.
  cut -f 1,4 by_address | sort > expected
  awk -v OFS="$tab" '/^# ICE/ { label = $2 } /^[^#]/ { print $1, label }' plan | sort | cmp - expected

  # A visit begins once its drive and its cartridge have ended their last.
  awk 'function ms(time,  part) {
      split(time, part, /[:.]/)
      return ((part[1] * 60 + part[2]) * 60 + part[3]) * 1000 + part[4]
    }
    /^# ICE/ {
      if (ms($7) < busy[$2] || ms($7) < busy[$5]) exit 1
      busy[$2] = busy[$5] = ms($9)
    }' plan

  # The wanted files' own lines are enough of a catalogue, and are much quicker to read.
  [ "$("$PROGRAM" replay --drives "$1" by_address plan)" = "$(printed 'this plan')" ]
  [ "$("$PROGRAM" replay --drives "$1" by_address by_address)" = "$(printed 'address order')" ]
  [ "$("$PROGRAM" replay --drives "$1" by_address wanted)" = "$(printed 'request order')" ]

  [ "$(ms "$(printed 'this plan')")" -le "$(ms "$(printed 'address order')")" ]
  [ "$(ms "$(printed 'this plan')")" -le "$(ms "$(printed 'request order')")" ]
}

# Each plan takes a second or two. The limits leave room for a slow or busy machine.
make_up 12
check_plan 4 15

# A visit has the route that its files get on a tape with no label.
awk -F '\t' '$4 == "ICE007"' by_address | cut -f 1-3 > alone
cut -f 1 alone | grep -Fxf - wanted | "$PROGRAM" plan alone - | grep '^[^#]' > expected
awk '/^# ICE/ { label = $2 } /^[^#]/ && label == "ICE007"' plan | cmp - expected

# Eight cartridges have the most orders to search.
make_up 8
check_plan 3 15
check_plan 64 15

# This is the largest catalogue that can be made up, and takes about 4 seconds to read.
make_up 64
check_plan 64 120
