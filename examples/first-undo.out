ann: add box at 0 0 red -> ann#1
ann: add dot at 5 5 red -> ann#2
ann: color box dot green -> ann#3
settle
bo: color box blue -> bo#1
ann: undo -> undid ann#3
settle

ann's board (can undo ann#2, can redo ann#3)
  shape  position     color        group
  box    0,0 (ann#1)  blue (bo#1)  - (ann#1)
  dot    5,5 (ann#2)  red (ann#2)  - (ann#2)

bo's board (can undo bo#1, can redo nothing)
  shape  position     color        group
  box    0,0 (ann#1)  blue (bo#1)  - (ann#1)
  dot    5,5 (ann#2)  red (ann#2)  - (ann#2)

The boards agree.

2 ticks, 10 messages sent, 0 lost, 0 repeated
