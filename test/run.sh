#!/bin/sh
# Runs each example through the built program, $PROGRAM, and compares what it prints.
set -eu

for script in "$(dirname "$0")"/../examples/*.txt; do
  "$PROGRAM" run "$script" > out
  diff "${script%.txt}.out" out
done

code=0
printf 'people \377\n' | "$PROGRAM" run 2> err || code=$?
[ "$code" = 1 ]
grep -q "isn't UTF-8" err

# Output that's lost to a full disk is reported.
code=0
echo 'people ann' | "$PROGRAM" run > /dev/full 2> err || code=$?
[ "$code" = 3 ]
grep -q "the output is incomplete" err
