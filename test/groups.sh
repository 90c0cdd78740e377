#!/bin/sh
# Naming a group takes time for its members, and not for the rest of the board. Each of these
# sessions takes $PROGRAM well under a second.
set -eu

start() {
  echo 'people ann bo'
  seq -f 'ann: add s%g at 0 0 red' 10000
}

# Runs standard input, which has to leave just two shapes in @g, after 10,000 moves of it.
expect_two_moved() {
  { cat; yes 'ann: move @g by 1 0' | head -10000; echo settle; } | timeout 5 "$PROGRAM" run > out
  [ "$(grep -c '^  s.* @g (' out)" = 4 ]
  [ "$(grep -c '^  s.* 10000,0 (' out)" = 4 ]
}

{ start; echo 'ann: group s1 s2 as @g'; } | expect_two_moved
