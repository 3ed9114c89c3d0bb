#!/bin/sh
# Runs the built program, $PROGRAM, on real files and pipes.
set -eu

printf 'a\t0\t10\nb\t10\t20\n' > tape
[ "$(printf 'a\nb\n' | "$PROGRAM" replay tape -)" = 0:00:05.150 ]

code=0
echo z | "$PROGRAM" replay tape - > out 2> err || code=$?
[ "$code" = 1 ]
[ ! -s out ]
grep -q 'no file of this name' err

# A plan that couldn't be saved mustn't look like a success.
if [ -w /dev/full ]; then
  code=0
  "$PROGRAM" plan tape tape > /dev/full 2> err || code=$?
  [ "$code" = 3 ]
  grep -q 'the output is incomplete' err
fi

"$PROGRAM" catalogue > tape
"$PROGRAM" sample tape > wanted
[ "$(sort -u wanted | wc -l)" -eq 1000 ]
