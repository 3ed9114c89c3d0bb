# What the scripts share. Having no #! line, this isn't run as a test.

# Prints a time such as 0:26:51.328 in milliseconds. It prints nothing for anything else, so that a
# missing time can't pass for a short one.
ms() {
  echo "$1" | awk -F '[:.]' 'NF == 4 { printf "%.0f\n", (($1 * 60 + $2) * 60 + $3) * 1000 + $4 }'
}

# Prints a time from the comparison in the file `plan`, as in `printed 'this plan' winding`.
printed() {
  awk -v row="# $1 " -v title="$2" '
    /^# [0-9,]+ files? / { for (at = 1; at <= NF; at++) if ($at == title) column = at }
    column && index($0, row) == 1 { print $column }' plan
}

printed_ms() { ms "$(printed "$1" "$2")"; }
