seed 5
network loss 40 repeat 20 delay 3
ann: add box at 0 0 red -> ann#1
ann: add dot at 5 5 red -> ann#2
ann: color box dot green -> ann#3
ann: move box by 2 2 -> ann#4
settle
split ann
ann: undo ann#3 -> undid ann#3
cy: color box blue -> cy#1
bo: move dot by 1 0 -> bo#1
settle
ann: history
  ann#1 add box at 0 0 red -> shows 2 of 3, covered by ann#4
  ann#2 add dot at 5 5 red -> shows 3 of 3
  ann#3 color box dot green -> undone
  ann#4 move box by 2 2 -> shows 1 of 1
crash ann
restart ann
ann: group box as @g -> ann#5
ann: redo ann#3 -> redid ann#3
ann: undo ann#4 -> undid ann#4
heal
settle
ann: history
  ann#1 add box at 0 0 red -> shows 1 of 3, covered by ann#5 cy#1
  ann#2 add dot at 5 5 red -> shows 1 of 3, covered by ann#3 bo#1
  ann#3 color box dot green -> shows 1 of 2, covered by cy#1
  ann#4 move box by 2 2 -> undone
  ann#5 group box as @g -> shows 1 of 1

ann's board (can undo ann#5, can redo ann#4)
  shape  position     color          group
  box    0,0 (ann#1)  blue (cy#1)    @g (ann#5)
  dot    6,5 (bo#1)   green (ann#3)  - (ann#2)

bo's board (can undo bo#1, can redo nothing)
  shape  position     color          group
  box    0,0 (ann#1)  blue (cy#1)    @g (ann#5)
  dot    6,5 (bo#1)   green (ann#3)  - (ann#2)

cy's board (can undo cy#1, can redo nothing)
  shape  position     color          group
  box    0,0 (ann#1)  blue (cy#1)    @g (ann#5)
  dot    6,5 (bo#1)   green (ann#3)  - (ann#2)

The boards agree.

46 ticks, 105 messages sent, 51 lost, 12 repeated
