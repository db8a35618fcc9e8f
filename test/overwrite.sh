#!/bin/sh
# The built program, $PROGRAM, never saves a profile over the trace that it's reading, however the
# two are named. The simulated machine in src/main.tests can't redirect standard input from a file.
set -eu

echo "5 100 25" > original
cp original trace
ln -s trace symbolic
ln trace hard

for out in trace ./trace symbolic hard; do
  for input in trace symbolic hard /dev/stdin -; do
    status=0
    "$PROGRAM" fit "$input" -o "$out" < trace 2> errors || status=$?
    cmp trace original
    test "$status" -eq 1
    grep -qx "badnet: $input: the profile would overwrite this trace" errors
  done
done

# Another file is replaced, even if it has the same contents.
cp original other
"$PROGRAM" fit - -o other < trace
grep -qx "delay_us 20" other
cat trace | "$PROGRAM" fit - -o other
grep -qx "delay_us 20" other
