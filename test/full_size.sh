#!/bin/sh
# Plans recalls of real sizes with the built program, $PROGRAM, and replays what it prints.
set -eu
. "$(dirname "$0")/helpers.sh"

names() { grep -v -e '^# ' -e '^$' "$1" | cut -f 1; }

# Plans a sample of $1 files within $2 seconds, and checks the spec's three rules.
check_plan() {
  "$PROGRAM" sample tape --count "$1" > wanted
  timeout "$2" "$PROGRAM" plan tape wanted > plan

  sort wanted > expected
  names plan | sort | cmp - expected

  awk -F '\t' 'NR == FNR { wanted[$1]; next } $1 in wanted' wanted tape > by_address
  [ "$("$PROGRAM" replay tape plan)" = "$(printed 'this plan' total)" ]
  [ "$("$PROGRAM" replay tape by_address)" = "$(printed 'address order' total)" ]
  [ "$("$PROGRAM" replay tape wanted)" = "$(printed 'request order' total)" ]

  [ "$(printed_ms 'this plan' total)" -le "$(printed_ms 'address order' total)" ]
  [ "$(printed_ms 'this plan' total)" -le "$(printed_ms 'request order' total)" ]
}

"$PROGRAM" catalogue > tape

# The made-up tape is the same on every machine, and the figures below depend on it.
[ "$(cksum < tape)" = '2403370196 4342696' ]

# This takes about 2 seconds. The limits leave room for a slow or busy machine.
check_plan 1000 15

# A greedy route winds for 33 minutes, and a descent from it for nearly 29. NOTES.md has the limit.
[ "$(printed_ms 'this plan' winding)" -le $(($(ms 0:27:11.004) * 101 / 100)) ]
[ "$(printed_ms 'address order' winding)" -gt $((4 * 3600000)) ]
"$PROGRAM" plan tape wanted | cmp - plan

# The plan is the same on every machine. Only a change to the search should change this sum.
[ "$(cksum < plan)" = '425928143 44339' ]

check_plan "$(names tape | wc -l)" 60
