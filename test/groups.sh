#!/bin/sh
# Naming a group takes time for its members, and not for the rest of the board. Each of these
# sessions takes $PROGRAM well under a second.
set -eu
. "$(dirname "$0")/sessions.sh"

# Runs standard input, which has to leave just two shapes in @g, after 10,000 moves of it.
expect_two_moved() {
  { cat; yes 'ann: move @g by 1 0' | head -10000; echo settle; } | timeout 5 "$PROGRAM" run > out
  [ "$(grep -c '^  s.* @g (' out)" = 4 ]
  [ "$(grep -c '^  s.* 10000,0 (' out)" = 4 ]
}

{ start_with_shapes 10000 ann bo; echo 'ann: group s1 s2 as @g'; } | expect_two_moved

# All the other shapes have been in the group, and have left it in each way that there is.
others=$(seq -f 's%g' -s ' ' 3 10000)
for who in ann bo; do
  for leaving in "ungroup $others" "delete $others" "group $others as @h" undo; do
    {
      start_with_shapes 10000 ann bo
      printf '%s\n' 'ann: group s1 s2 as @g' settle "$who: group $others as @g" settle
      printf '%s\n' 'ann: color @g blue' 'ann: undo' "$who: $leaving" settle
    } | expect_two_moved
  done
done

# The group is a selection, which a few shapes at a time join and leave.
selections='
function draw(n) { return int(rand() * n) }
BEGIN {
  srand(seed)
  split("ungroup @g,delete @g,group @g as @h,undo 2", ways, ",")
  for (shape = 3; shape < 10000; shape += 2) {
    print "ann: group s" shape " s" (shape + 1) " as @g\nann: color @g blue"
    print "ann: " ways[1 + draw(4)]
    if (draw(100) == 0) print "settle"
  }
}'
for seed in 1 2; do
  {
    start_with_shapes 10000 ann bo
    awk -v seed=$seed "$selections"
    echo 'ann: group s1 s2 as @g'
  } | expect_two_moved
done
