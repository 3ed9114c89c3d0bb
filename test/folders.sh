#!/bin/sh
# Asks the built program, $PROGRAM, for many folders and for the most files that they may come to.
set -eu

# Prints the names in each core that the list $1 has, in the list's order.
write_out() {
  awk -F '\t' 'NR == FNR { cores[NR] = $1; is_wanted[$1]; count = NR; next }
    { core = $1; sub(/[^\/]*$/, "", core) }
    core in is_wanted { names[core] = names[core] $1 "\n" }
    END { for (at = 1; at <= count; at++) printf "%s", names[cores[at]] }' "$1" tapes
}

"$PROGRAM" catalogue --cartridges 12 > tapes
"$PROGRAM" sample tapes --count 2000 | sed 's|[^/]*$||' | awk '!seen[$0]++ && ++count <= 1000' > cores
[ "$(wc -l < cores)" -eq 1000 ]
write_out cores > names

# Each of these takes about a second. The limit leaves room for a slow or busy machine.
began=$(date +%s)
"$PROGRAM" replay --drives 4 tapes names > expected
by_name=$(($(date +%s) - began))
timeout $((by_name + 5)) "$PROGRAM" replay --drives 4 tapes cores > finish
cmp finish expected

# Ten cores get the plan that their 4,000 names get.
head -n 10 cores > ten
write_out ten | "$PROGRAM" plan --drives 4 tapes - > expected
"$PROGRAM" plan --drives 4 tapes ten | cmp - expected
grep -q '^# 4,000 files' expected

# Folders may come to exactly ten million files, and a name doesn't count. Each file takes 3 ms to
# read, and each pass over the folder takes 2 s to wind back and 5 s to reverse twice.
seq 0 999 | awk '{ printf "all/%d/a\t%d\t1\n", $1, $1 }' > tape
seq 10000 | sed 's|.*|all/|' > most
[ "$("$PROGRAM" replay tape most)" = 27:46:40.000 ]
echo all/0/a >> most
echo all/ | "$PROGRAM" plan tape - > expected
"$PROGRAM" plan tape most | cmp - expected

echo all/0/ >> most
for command in plan replay; do
  code=0
  "$PROGRAM" "$command" tape most > out 2> err || code=$?
  [ "$code" = 1 ]
  [ ! -s out ]
  grep -q 'line 10002: .* more than ten million files' err
done
