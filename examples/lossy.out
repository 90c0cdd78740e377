seed 4
network loss 30 repeat 20 delay 4
ann: add box at 0 0 red -> ann#1
ann: add dot at +5 05 red -> ann#2
ann: color box dot green -> ann#3
wait 3

ann's board (can undo ann#3, can redo nothing)
  shape  position     color          group
  box    0,0 (ann#1)  green (ann#3)  - (ann#1)
  dot    5,5 (ann#2)  green (ann#3)  - (ann#2)

bo's board (can undo nothing, can redo nothing)
  no shapes

The boards differ.

settle
bo: color box blue -> bo#1
ann: undo ann#03 -> undid ann#3
wait 0
settle

ann's board (can undo ann#2, can redo ann#3)
  shape  position     color        group
  box    0,0 (ann#1)  blue (bo#1)  - (ann#1)
  dot    5,5 (ann#2)  red (ann#2)  - (ann#2)

bo's board (can undo bo#1, can redo nothing)
  shape  position     color        group
  box    0,0 (ann#1)  blue (bo#1)  - (ann#1)
  dot    5,5 (ann#2)  red (ann#2)  - (ann#2)

The boards agree.

37 ticks, 22 messages sent, 7 lost, 4 repeated
