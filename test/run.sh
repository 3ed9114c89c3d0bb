#!/bin/sh
# Runs the built program, $PROGRAM, on real files and pipes.
set -eu

printf 'a\t0\t10\nb\t10\t20\n' > tape
[ "$(printf 'a\nb\n' | "$PROGRAM" replay tape -)" = 0:00:05.150 ]

code=0
echo z | "$PROGRAM" replay tape - > out 2> err || code=$?
[ "$code" = 1 ]
[ ! -s out ]
grep -q 'no file of this name' err

# Whatever the answer, there's one exit code for when it couldn't be saved.
if [ -w /dev/full ]; then
  for command in 'plan tape tape' 'replay tape tape' 'sample tape --count 1' catalogue \
    --help -h help 'plan --help'; do
    code=0
    "$PROGRAM" $command > /dev/full 2> err || code=$?
    [ "$code" = 3 ]
    grep -q 'the output is incomplete' err
  done
fi

"$PROGRAM" catalogue > tape
"$PROGRAM" sample tape > wanted
[ "$(sort -u wanted | wc -l)" -eq 1000 ]
