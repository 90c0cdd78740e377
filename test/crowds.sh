#!/bin/sh
# A large meeting doesn't flood the network, whose waiting messages would fill memory.
set -eu

# $1 people each add a shape, and move it $2 times.
crowd() {
  echo "people $(seq -f 'p%g' -s ' ' "$1")"
  for person in $(seq "$1"); do
    echo "p$person: add s$person at 0 0 red"
    yes "p$person: move s$person by 1 0" | head -"$2"
  done
}

# Runs standard input, which has to end in agreement after fewer than $1 messages.
expect_agreement_within() {
  "$PROGRAM" run | tail -3 > out
  grep -qx 'The boards agree.' out
  [ "$(tail -1 out | tr -d , | cut -d ' ' -f 3)" -lt "$1" ]
}

# It takes a million messages to tell everyone once. The last settle sends what the first left.
{ crowd 100 99; printf '%s\n' settle 'p1: undo' settle; } | expect_agreement_within 3000000

# The largest of these needs about 1 GB.
{ crowd 200 99; printf '%s\n' settle 'p1: undo' settle; } | expect_agreement_within 8000000
{ crowd 1000 0; printf '%s\n' settle 'p1: undo' settle; } | expect_agreement_within 6000000

# `run` rations a crowd's messages and `invent` doesn't, so some lines are refused.
[ "$("$PROGRAM" invent --people 60 --steps 2000 | "$PROGRAM" run | grep -c ' -> refused: ')" = 205 ]
