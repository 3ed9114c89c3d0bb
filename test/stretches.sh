#!/bin/sh
# Plans a thousand files that come in stretches of neighbours, with the built program, $PROGRAM.
set -eu

ms() { echo "$1" | awk -F '[:.]' '{ printf "%.0f\n", (($1 * 60 + $2) * 60 + $3) * 1000 + $4 }'; }

# Prints one of the plan's times in milliseconds. Column 4 is the winding, and 5 is the reading.
printed_ms() { ms "$(awk -v column="$1" '/^# this plan/ { print $column }' plan)"; }

# This takes about 2 seconds. The limit leaves room for a slow or busy machine.
make_plan() { timeout 15 "$PROGRAM" plan tape wanted > plan; }

# The plan may wind for at most 10% more than $1 milliseconds.
check_winding() {
  echo "it winds for $(printed_ms 4) ms, where $1 would do"
  [ $((10 * $(printed_ms 4))) -le $((11 * $1)) ]
}

# Asks for $1 stretches of $2 files, beginning every $3 files, and for one file in $4 of each. They
# could wind for $5.
check_scans() {
  grep -v '^# ' tape | awk -v count="$1" -v size="$2" -v apart="$3" -v step="$4" \
    '{ i = NR - 1 } i < count * apart && i % apart < size && i % step == 0 { print $1 }' > wanted
  [ "$(wc -l < wanted)" -eq 1000 ]
  make_plan
  check_winding "$(ms "$5")"
}

"$PROGRAM" catalogue > tape
check_scans 25 40 4100 1 0:03:20.778
check_scans 50 20 2000 1 0:05:36.194
check_scans 10 100 10000 1 0:01:55.380
check_scans 10 200 10000 2 0:05:34.724

# Plans every file on the tape, which may wind for at most $1.
check_whole_tape() {
  cp tape wanted
  make_plan
  echo "it winds for $(printed_ms 4) ms, and may for $(ms "$1")"
  [ "$(printed_ms 4)" -le "$(ms "$1")" ]
}

# Writes $1 stretches of five files of $2 blocks to `tape`, and each as one file to `spans`. They
# begin every $3 blocks, from the address $4.
space_evenly() {
  awk -v count="$1" -v blocks="$2" -v apart="$3" -v first="$4" 'BEGIN {
    for (stretch = 0; stretch < count; stretch++) {
      address = first + stretch * apart
      printf "s%d\t%d\t%d\n", stretch, address, 5 * blocks > "spans"
      for (i = 0; i < 5; i++) printf "s%d/%d\t%d\t%d\n", stretch, i, address + i * blocks, blocks
    }
  }' > tape
}

# These stretches lie a wrap apart. The first are of the made-up scans.
"$PROGRAM" catalogue |
  awk 'NR > 1 && count < 1000 && $2 >= 1000 + int(count / 5) * 50000 { print; count++ }' > tape
check_whole_tape 0:27:28.979
space_evenly 200 100 50000 0
check_whole_tape 0:27:35.500
space_evenly 200 2 50000 3644
check_whole_tape 0:23:48.178

# Draws up to a thousand wanted files, in stretches of $1 to $2 files, of which at least half are
# wanted. They have up to $3 blocks, with gaps of up to $4. It writes them to `tape`, each stretch as
# one file to `spans`, and their names in no order to `wanted`.
draw() {
  awk -v state="$seed" -v fewest="$1" -v most="$2" -v largest="$3" -v widest="$4" '
    # Unlike rand(), this is the same in every awk.
    function between(low, high) {
      state = state * 48271 % 2147483647
      return low + state % (high - low + 1)
    }
    function is_free(address,  other) {
      for (other in firsts) if ((address - firsts[other]) ^ 2 < longest ^ 2) return 0
      return 1
    }
    BEGIN {
      longest = most * (largest + widest)
      for (stretch = 0; total + most <= 1000; stretch++) {
        do address = between(0, 10400000 - longest); while (!is_free(address))
        firsts[stretch] = address
        size = between(fewest, most)
        percent = between(0, 120)
        count = 0
        for (passed = 0; passed < size; passed++) {
          blocks = between(1, largest)
          if (2 * count <= passed || between(1, 100) <= percent) {
            printf "s%d/%d\t%d\t%d\n", stretch, passed, address, blocks > "tape"
            printf "%d\ts%d/%d\n", between(0, 2000000000), stretch, passed
            end = address + blocks
            count++
          }
          address += blocks + between(0, widest)
        }
        printf "s%d\t%d\t%d\n", stretch, firsts[stretch], end - firsts[stretch] > "spans"
        total += count
      }
    }' | sort -n | cut -f 2 > wanted
}

# The measure is to plan the spans, and then read each stretch through in address order.
check_against_spans() {
  "$PROGRAM" plan spans spans > span_plan
  awk -F '[/\t]' 'NR == FNR { files[$1] = files[$1] $0 "\n"; next } { printf "%s", files[$1] }' \
    tape span_plan > read_through
  [ "$(wc -l < read_through)" -eq "$(wc -l < wanted)" ]
  make_plan
  check_winding $(($(ms "$("$PROGRAM" replay tape read_through)") - $(printed_ms 5)))
}

check_drawn() {
  seed=$((seed + 1))
  echo "seed $seed: $*"
  draw "$@"
  check_against_spans
}

seed=0
for files in '5 5' '180 0' '1500 0'; do
  for sizes in '5 8' '10 40' '5 200'; do check_drawn $sizes $files; done
done

# Evenly spaced stretches lie side by side in a few crowds, where many hops tie. Of each stretch,
# this asks for the files whose numbers are in $5.
check_spaced() {
  echo "spaced: $*"
  space_evenly "$1" "$2" "$3" "$4"
  grep "/[$5]" tape > wanted
  cp wanted tape
  check_against_spans
}

check_spaced 174 120 60000 0 01234
for apart in 25000 50000 50001 60000; do
  for files in 01234 024; do
    seed=$((seed * 48271 % 2147483647))
    check_spaced $((130 + seed % 43)) $((1 + seed % 59)) "$apart" $((seed % 50000)) "$files"
  done
done
