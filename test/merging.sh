#!/bin/sh
# It takes no longer to apply gestures that come out of order. Each of these sessions has about
# 20,000 steps, and takes $PROGRAM a few seconds at most.
set -eu

# Prints the start of a session for these people, who then all have a group of 100 shapes.
start() {
  echo "people $*"
  seq -f 'ann: add s%g at 0 0 red' 100
  echo "ann: group $(seq -f 's%g' -s ' ' 100) as @g"
  echo settle
}

for fault in '' 'split ann'; do
  {
    start ann bo
    echo "$fault"
    yes 'ann: move @g by 1 0
bo: move @g by 0 1' | head -20000
    printf '%s\n' heal settle
  } | timeout 20 "$PROGRAM" run > out
  [ "$(grep -c '^  s[0-9]*  *0,10000 (bo#10000)' out)" = 200 ]
done
