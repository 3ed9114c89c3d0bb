#!/bin/sh
# Plans a thousand files that come in stretches of neighbours, with the built program, $PROGRAM.
set -eu
. "$(dirname "$0")/helpers.sh"

# This takes about 2 seconds. The limit leaves room for a slow or busy machine.
make_plan() { timeout 15 "$PROGRAM" plan tape wanted > plan; }

# The plan may wind for at most 10% more than $1 milliseconds.
check_winding() {
  echo "it winds for $(printed_ms 'this plan' winding) ms, where $1 would do"
  [ $((10 * $(printed_ms 'this plan' winding))) -le $((11 * $1)) ]
}

# Asks for $1 stretches of $2 files, beginning every $3 files, and for one file in $4 of each. With
# each stretch planned as one file and then read through, they wind for $5.
check_scans() {
  grep -v '^# ' tape | awk -v count="$1" -v size="$2" -v apart="$3" -v step="$4" \
    '{ i = NR - 1 } i < count * apart && i % apart < size && i % step == 0 { print $1 }' > wanted
  [ "$(wc -l < wanted)" -eq 1000 ]
  make_plan
  check_winding "$(ms "$5")"
}

"$PROGRAM" catalogue > tape
check_scans 25 40 4100 1 0:03:20.778
check_scans 50 20 2000 1 0:05:36.194
check_scans 10 100 10000 1 0:01:55.380
check_scans 10 200 10000 2 0:05:34.724

# Asks for all of the thousand files in `tape`, which may wind for at most $1.
check_every_file() {
  cp tape wanted
  make_plan
  echo "it winds for $(printed_ms 'this plan' winding) ms, and may for $(ms "$1")"
  [ "$(printed_ms 'this plan' winding)" -le "$(ms "$1")" ]
}

# Writes $1 stretches of five files of $2 blocks to `tape`, and each as one file to `spans`. They
# begin every $3 blocks, from the address $4.
space_evenly() {
  awk -v count="$1" -v blocks="$2" -v apart="$3" -v first="$4" 'BEGIN {
    for (stretch = 0; stretch < count; stretch++) {
      address = first + stretch * apart
      printf "s%d\t%d\t%d\n", stretch, address, 5 * blocks > "spans"
      for (i = 0; i < 5; i++) printf "s%d/%d\t%d\t%d\n", stretch, i, address + i * blocks, blocks
    }
  }' > tape
}

# These stretches lie a wrap apart, and the first are of the made-up scans. Each limit is 10% more
# than they wound for, when it was set, with each stretch planned as one file and read through.
"$PROGRAM" catalogue |
  awk 'NR > 1 && count < 1000 && $2 >= 1000 + int(count / 5) * 50000 { print; count++ }' > tape
check_every_file 0:27:28.979
space_evenly 200 100 50000 0
check_every_file 0:27:35.500
space_evenly 200 2 50000 3644
check_every_file 0:23:48.178

# From the seed $1, draws up to a thousand wanted files, in stretches of $2 to $3 files, of which at
# least half are wanted. They have up to $4 blocks, with gaps of up to $5. It writes them to `tape`,
# each stretch as one file to `spans`, and their names in no order to `wanted`.
draw() {
  awk -v state="$1" -v fewest="$2" -v most="$3" -v largest="$4" -v widest="$5" '
    # Unlike rand(), this is the same in every awk.
    function between(low, high) {
      state = state * 48271 % 2147483647
      return low + state % (high - low + 1)
    }
    function is_free(address,  other) {
      for (other in firsts) if ((address - firsts[other]) ^ 2 < longest ^ 2) return 0
      return 1
    }
    BEGIN {
      longest = most * (largest + widest)
      for (stretch = 0; total + most <= 1000; stretch++) {
        do address = between(0, 10400000 - longest); while (!is_free(address))
        firsts[stretch] = address
        size = between(fewest, most)
        percent = between(0, 120)
        count = 0
        for (passed = 0; passed < size; passed++) {
          blocks = between(1, largest)
          if (2 * count <= passed || between(1, 100) <= percent) {
            printf "s%d/%d\t%d\t%d\n", stretch, passed, address, blocks > "tape"
            printf "%d\ts%d/%d\n", between(0, 2000000000), stretch, passed
            end = address + blocks
            count++
          }
          address += blocks + between(0, widest)
        }
        printf "s%d\t%d\t%d\n", stretch, firsts[stretch], end - firsts[stretch] > "spans"
        total += count
      }
    }' | sort -n | cut -f 2 > wanted
}

# The measure is to plan the spans, and then read each stretch through in address order.
check_against_spans() {
  "$PROGRAM" plan spans spans > span_plan
  awk -F '[/\t]' 'NR == FNR { files[$1] = files[$1] $0 "\n"; next } { printf "%s", files[$1] }' \
    tape span_plan > read_through
  [ "$(wc -l < read_through)" -eq "$(wc -l < wanted)" ]
  make_plan
  total_ms=$(ms "$("$PROGRAM" replay tape read_through)")
  check_winding $((total_ms - $(printed_ms 'this plan' reading)))
}

check_drawn() {
  echo "drawn: $*"
  draw "$@"
  check_against_spans
}

seed=0
for files in '5 5' '180 0' '1500 0'; do
  for sizes in '5 8' '10 40' '5 200'; do
    seed=$((seed + 1))
    check_drawn $seed $sizes $files
  done
done

# Evenly spaced stretches lie side by side in a few crowds, where many hops tie. Of each stretch,
# this asks for the files whose numbers are in $5.
check_spaced() {
  echo "spaced: $*"
  space_evenly "$1" "$2" "$3" "$4"
  grep "/[$5]" tape > wanted
  cp wanted tape
  check_against_spans
}

check_spaced 174 120 60000 0 01234

# A pseudo-random number picks each list's count of stretches, size of file and first address.
number=9
for apart in 25000 50000 50001 60000; do
  for files in 01234 024; do
    number=$((number * 48271 % 2147483647))
    check_spaced $((130 + number % 43)) $((1 + number % 59)) "$apart" $((number % 50000)) "$files"
  done
done
