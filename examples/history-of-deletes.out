ann: add box at 0 0 red -> ann#1
ann: add dot at 5 5 red -> ann#2
ann: group box dot as @g -> ann#3
settle
ann: delete @g -> ann#4
bo: color dot blue -> bo#1
settle
ann: add star at 9 9 gold -> ann#5
ann: history
  ann#1 add box at 0 0 red -> shows 0 of 3, covered by ann#4
  ann#2 add dot at 5 5 red -> shows 1 of 3, covered by ann#3 bo#1
  ann#3 group box dot as @g -> shows 1 of 2, covered by ann#4
  ann#4 delete @g -> shows 1 of 2, covered by bo#1
  ann#5 add star at 9 9 gold -> shows 3 of 3
ann: history box
  ann#1 add box at 0 0 red -> shows 0 of 3, covered by ann#4
  ann#3 group box dot as @g -> shows 1 of 2, covered by ann#4
  ann#4 delete @g -> shows 1 of 2, covered by bo#1
ann: history cloud
  no gestures
ann: undo ann#4 -> undid ann#4
settle

ann's board (can undo ann#5, can redo ann#4)
  shape  position     color         group
  box    0,0 (ann#1)  red (ann#1)   @g (ann#3)
  dot    5,5 (ann#2)  blue (bo#1)   @g (ann#3)
  star   9,9 (ann#5)  gold (ann#5)  - (ann#5)

bo's board (can undo bo#1, can redo nothing)
  shape  position     color         group
  box    0,0 (ann#1)  red (ann#1)   @g (ann#3)
  dot    5,5 (ann#2)  blue (bo#1)   @g (ann#3)
  star   9,9 (ann#5)  gold (ann#5)  - (ann#5)

The boards agree.

3 ticks, 14 messages sent, 0 lost, 0 repeated
