#!/bin/sh
# Undone gestures don't slow down the steps that follow them. Each of these sessions has about
# 20,000 steps, and takes $PROGRAM a second or two.
set -eu
. "$(dirname "$0")/sessions.sh"

# Runs standard input, which has to leave the group on both boards just as it was at the start.
expect_no_trace() {
  timeout 20 "$PROGRAM" run > out
  [ "$(grep -c refused out)" = 0 ]
  [ "$(grep -c '^  s[0-9]*  *0,0 (ann#[0-9]*)  *red (ann#[0-9]*)  *@g (ann#101)$' out)" = 200 ]
}

for gesture in 'move @g by 1 0' 'delete @g' 'ungroup @g'; do
  { start_with_group 100 ann bo; yes "ann: $gesture
ann: undo" | head -20000; echo settle; } | expect_no_trace
done

dozen=$(yes 'ann: move @g by 1 0' | head -12)
{ start_with_group 100 ann bo; yes "$dozen
ann: undo 12" | head -19500; echo settle; } | expect_no_trace

# Ann and Bo take turns to try a few gestures of any kind and take them back in any way, with work
# that stands on another shape in between.
tries='
function draw(n) { return int(rand() * n) }
function say(words) { print who ": " words; steps++ }
function make(words) { say(words); made[who]++ }

function try_some(  n) {
  for (n = draw(4); n > 0; n--) make(draw(2) ? "move @g by 1 1" : "color @g blue")
  n = draw(5)
  make(n == 0 ? "delete @g" : n == 1 ? "ungroup @g" : n == 2 ? "group @g as @h" : "move @g by 1 0")
  if (n == 0) make("add s" (1 + draw(100)) " at 5 5 teal")
}

function take_back(first,  how, n) {
  how = draw(3)
  if (how == 0) say("undo " (made[who] - first + 1))
  else for (n = first; n <= made[who]; n++) say(how == 1 ? "undo" : "undo " who "#" n)
}

BEGIN {
  srand(seed)
  who = "ann"; made[who] = 101; made["bo"] = 0
  make("add dot at 0 0 tan")
  while (steps < 20000) {
    if (draw(20) == 0) { print "settle"; who = who == "ann" ? "bo" : "ann" }
    first = made[who] + 1
    try_some()
    take_back(first)
    last = made[who]
    if (draw(2)) make("move dot by 1 0")
    if (draw(4) == 0) {
      name = who "#" (first + draw(last - first + 1))
      say("redo " name)
      say("undo " name)
    }
  }

  print "settle"
}'
for seed in 1 2 3; do
  { start_with_group 100 ann bo; awk -v seed=$seed "$tries"; } | expect_no_trace
done

# Nor does an undo or a redo take time for each shape in its gesture.
{
  start_with_shapes 10000 ann bo
  echo "ann: move $(seq -f 's%g' -s ' ' 10000) by 1 1"
  yes 'ann: undo ann#10001
ann: color s1 blue
ann: redo ann#10001' | head -30000
  echo settle
} | timeout 20 "$PROGRAM" run > out
[ "$(grep -c '^  s[0-9]*  *1,1 (ann#10001)' out)" = 20000 ]
