ann: add box at 0 0 red -> ann#1
ann: move box by 1 1 -> ann#2
ann: color box green -> ann#3
ann: group box as @pair -> ann#4
ann: undo -> undid ann#4
ann: undo 2 -> undid ann#3 ann#2
crash ann
restart ann

ann's board (can undo ann#1, can redo ann#2 ann#3)
  shape  position     color        group
  box    0,0 (ann#1)  red (ann#1)  - (ann#1)

ann: redo -> redid ann#2 ann#3

ann's board (can undo ann#3, can redo ann#4)
  shape  position     color          group
  box    1,1 (ann#2)  green (ann#3)  - (ann#1)

ann: undo 3 -> undid ann#3 ann#2 ann#1
ann: redo ann#2 -> redid ann#2
ann: redo -> redid ann#1 ann#3
ann: redo -> redid ann#4

ann's board (can undo ann#4, can redo nothing)
  shape  position     color          group
  box    1,1 (ann#2)  green (ann#3)  @pair (ann#4)

0 ticks, 0 messages sent, 0 lost, 0 repeated
