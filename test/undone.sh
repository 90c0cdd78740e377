#!/bin/sh
# Undone gestures don't slow down the steps that follow them. Each of these sessions has about
# 20,000 steps, and takes $PROGRAM a second or two.
set -eu

start() {
  echo 'people ann bo'
  seq -f 'ann: add s%g at 0 0 red' 100
  echo "ann: group $(seq -f 's%g' -s ' ' 100) as @g"
}

# Runs standard input, which has to leave the group on both boards just as `start` made it.
expect_no_trace() {
  timeout 20 "$PROGRAM" run > out
  [ "$(grep -c refused out)" = 0 ]
  [ "$(grep -c '^  s[0-9]*  *0,0 (ann#[0-9]*)  *red (ann#[0-9]*)  *@g (ann#101)$' out)" = 200 ]
}

for gesture in 'move @g by 1 0' 'delete @g' 'ungroup @g'; do
  { start; yes "ann: $gesture
ann: undo" | head -20000; echo settle; } | expect_no_trace
done

dozen=$(yes 'ann: move @g by 1 0' | head -12)
{ start; yes "$dozen
ann: undo 12" | head -19500; echo settle; } | expect_no_trace
