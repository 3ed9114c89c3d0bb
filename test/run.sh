#!/bin/sh
# Runs the built program, $PROGRAM, on real files and pipes.
set -eu

printf 'a\t0\t10\nb\t10\t20\n' > tape
[ "$(printf 'a\nb\n' | "$PROGRAM" replay tape -)" = 0:00:05.150 ]

code=0
echo z | "$PROGRAM" replay tape - > out 2> err || code=$?
[ "$code" = 1 ]
[ ! -s out ]
grep -q 'no file of this name' err

"$PROGRAM" catalogue > tape
"$PROGRAM" sample tape > wanted
[ "$(sort -u wanted | wc -l)" -eq 1000 ]
