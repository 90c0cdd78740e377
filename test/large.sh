#!/bin/sh
# Runs long, crowded and wide sessions through the built program, $PROGRAM.
set -eu

for options in "--steps 10000" "--people 60 --steps 1000"; do
  "$PROGRAM" invent $options > script
  "$PROGRAM" run script > out
  grep -qx 'The boards agree.' out
done

# Ann moves 20,000 shapes in one gesture and undoes it, after Bo has moved one of them again.
{
  echo 'people ann bo'
  echo 'network loss 30 repeat 10 delay 5'
  seq -f 'ann: add s%g at 0 0 red' 20000
  echo "ann: group $(seq -f 's%g' -s ' ' 20000) as @all"
  echo 'ann: move @all by 1 1'
  echo 'settle'
  echo 'bo: move s7 by 1 1'
  echo 'ann: undo'
  echo 'crash bo'
  echo 'restart bo'
  echo 'settle'
} | "$PROGRAM" run > out
[ "$(grep -c ' 0,0 (ann#' out)" = 39998 ]
[ "$(grep -c '^  s7  *2,2 (bo#1)' out)" = 2 ]

# A history looks through a shape's undone changes once, and not once for each of them.
{
  echo 'people ann'
  echo 'ann: add box at 0 0 red'
  seq -f 'ann: move box by %g 0' 10000
  seq -f 'ann: undo ann#%g' 3 10001
  echo 'crash ann'
  echo 'restart ann'
  yes 'ann: history' | head -20
} > script
timeout 20 "$PROGRAM" run script > out
[ "$(grep -c ' -> undone$' out)" = 199980 ]
[ "$(grep -cx '  ann#2 move box by 1 0 -> shows 1 of 1' out)" = 20 ]

# Each of 19,799 recolorings of a group is covered by 100 gestures, one for each of its shapes.
{
  echo 'people ann'
  seq -f 'ann: add s%g at 0 0 red' 100
  echo "ann: group $(seq -f 's%g' -s ' ' 100) as @all"
  yes 'ann: color @all blue' | head -19799
  seq -f 'ann: color s%g tan' 100 -1 1
  echo 'ann: history'
} | "$PROGRAM" run > out
covering=$(seq -f 'ann#%g' -s ' ' 19901 20000)
[ "$(grep -cF "color @all blue -> shows 0 of 100, covered by $covering" out)" = 19799 ]

# One undo takes back 20,000 gestures over a bad network, and one redo restores them after a crash.
{
  echo 'people ann bo'
  echo 'network loss 30 repeat 10 delay 5'
  echo 'ann: add box at 0 0 red'
  yes 'ann: move box by 1 0' | head -20000
  printf '%s\n' 'ann: undo 20002' 'ann: undo 20000' settle show
  printf '%s\n' 'crash ann' 'restart ann' 'ann: redo' settle
} > script
timeout 20 "$PROGRAM" run script > out
grep -qx 'ann: undo 20002 -> refused: only 20001 to undo' out
[ "$(grep '^ann: undo 20000' out)" = "ann: undo 20000 -> undid $(seq -f 'ann#%g' -s ' ' 20001 -1 2)" ]
[ "$(grep '^ann: redo' out)" = "ann: redo -> redid $(seq -f 'ann#%g' -s ' ' 2 20001)" ]
[ "$(grep -c '^  box  *0,0 (ann#1)' out)" = 2 ]
[ "$(grep -c '^  box  *20000,0 (ann#20001)' out)" = 2 ]
