#!/bin/sh
# Runs long, crowded and wide sessions through the built program, $PROGRAM.
set -eu

for options in "--steps 10000" "--people 60 --steps 1000"; do
  "$PROGRAM" invent $options > script
  "$PROGRAM" run script > out
  grep -qx 'The boards agree.' out
done

# Ann moves 20,000 shapes in one gesture and undoes it, after Bo has moved one of them again.
{
  echo 'people ann bo'
  echo 'network loss 30 repeat 10 delay 5'
  seq -f 'ann: add s%g at 0 0 red' 20000
  echo "ann: group $(seq -f 's%g' -s ' ' 20000) as @all"
  echo 'ann: move @all by 1 1'
  echo 'settle'
  echo 'bo: move s7 by 1 1'
  echo 'ann: undo'
  echo 'crash bo'
  echo 'restart bo'
  echo 'settle'
} | "$PROGRAM" run > out
[ "$(grep -c ' 0,0 (ann#' out)" = 39998 ]
[ "$(grep -c '^  s7  *2,2 (bo#1)' out)" = 2 ]
