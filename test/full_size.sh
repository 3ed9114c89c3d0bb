#!/bin/sh
# Plans recalls of real sizes with the built program, $PROGRAM, and replays what it prints.
set -eu

names() { grep -v -e '^# ' -e '^$' "$1" | cut -f 1; }

# Prints a row's time from the plan's summary. Column 4 is the winding, and column 6 is the total.
printed() { awk -v row="# $1 " -v column="$2" 'index($0, row) == 1 { print $column }' plan; }

ms() { echo "$1" | awk -F '[:.]' '{ printf "%.0f\n", (($1 * 60 + $2) * 60 + $3) * 1000 + $4 }'; }

# Plans a sample of $1 files within $2 seconds, and checks the spec's three rules.
check_plan() {
  "$PROGRAM" sample tape --count "$1" > wanted
  timeout "$2" "$PROGRAM" plan tape wanted > plan

  sort wanted > expected
  names plan | sort | cmp - expected

  awk -F '\t' 'NR == FNR { wanted[$1]; next } $1 in wanted' wanted tape > by_address
  [ "$("$PROGRAM" replay tape plan)" = "$(printed 'this plan' 6)" ]
  [ "$("$PROGRAM" replay tape by_address)" = "$(printed 'address order' 6)" ]
  [ "$("$PROGRAM" replay tape wanted)" = "$(printed 'request order' 6)" ]

  [ "$(ms "$(printed 'this plan' 6)")" -le "$(ms "$(printed 'address order' 6)")" ]
  [ "$(ms "$(printed 'this plan' 6)")" -le "$(ms "$(printed 'request order' 6)")" ]
}

"$PROGRAM" catalogue > tape

# Without --cartridges, the made-up tape is what it was before there were labels.
[ "$(cksum < tape)" = '2403370196 4342696' ]

# This takes about 2 seconds. The limits leave room for a slow or busy machine.
check_plan 1000 15

# A greedy route winds for 33 minutes, and a descent from it for nearly 29. NOTES.md has the limit.
[ "$(ms "$(printed 'this plan' 4)")" -le $(($(ms 0:27:11.004) * 101 / 100)) ]
[ "$(ms "$(printed 'address order' 4)")" -gt $((4 * 3600000)) ]
"$PROGRAM" plan tape wanted | cmp - plan

# The plan is the same on every machine. Only a change to the search should change this sum.
[ "$(cksum < plan)" = '425928143 44339' ]

check_plan "$(names tape | wc -l)" 60
