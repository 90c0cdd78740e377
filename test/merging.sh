#!/bin/sh
# It takes no longer to apply gestures that come out of order. Each of these sessions has about
# 20,000 steps, and takes $PROGRAM a few seconds at most.
set -eu
. "$(dirname "$0")/sessions.sh"

for fault in '' 'split ann'; do
  {
    start_with_group 100 ann bo
    echo settle
    echo "$fault"
    yes 'ann: move @g by 1 0
bo: move @g by 0 1' | head -20000
    printf '%s\n' heal settle
  } | timeout 20 "$PROGRAM" run > out
  [ "$(grep -c '^  s[0-9]*  *0,10000 (bo#10000)' out)" = 200 ]
done

# Three people edit the group at different rates, on any network, and see little of each other.
apart='
function draw(n) { return int(rand() * n) }
BEGIN {
  srand(seed)
  split("ann ann bo bo cy", people, " ")
  print "network loss " draw(50) " repeat " draw(50) " delay " (1 + draw(20))
  print "split " people[1 + draw(5)]
  for (step = 0; step < 20000; step++) {
    print people[1 + draw(5)] ": " (draw(10) ? "move @g by 1 1" : "color @g blue")
    if (draw(5000) == 0) print "wait " (1 + draw(5))
  }

  print "heal\nsettle"
}'
for seed in 1 2; do
  {
    start_with_group 100 ann bo cy
    echo settle
    awk -v seed=$seed "$apart"
  } | timeout 20 "$PROGRAM" run > out
  grep -qx 'The boards agree.' out
done

# Gestures that are redone by name go back beneath all the others.
{
  start_with_group 100 ann bo
  echo settle
  yes 'ann: move @g by 1 0' | head -10000
  printf '%s\n' 'ann: undo 10000' 'ann: color @g blue'
  seq -f 'ann: redo ann#%g' 10101 -1 102
  echo settle
} | timeout 20 "$PROGRAM" run > out
[ "$(grep -c '^  s[0-9]*  *10000,0 (ann#10101)' out)" = 200 ]
