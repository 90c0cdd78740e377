ann: add box at 0 0 red -> ann#1
ann: add dot at 5 5 red -> ann#2
ann: color box blue -> ann#3
ann: move dot by 1 1 -> ann#4
ann: group box dot as @g -> ann#5
ann: undo ann#3 -> undid ann#3
ann: undo -> undid ann#5
ann: undo ann#4 -> undid ann#4
ann: redo ann#5 -> redid ann#5

ann's board (can undo ann#5, can redo ann#4)
  shape  position     color        group
  box    0,0 (ann#1)  red (ann#1)  @g (ann#5)
  dot    5,5 (ann#2)  red (ann#2)  @g (ann#5)

ann: redo -> redid ann#4
ann: redo -> redid ann#3
ann: redo -> refused: nothing to redo
ann: undo -> undid ann#5
ann: undo -> undid ann#4
ann: history
  ann#1 add box at 0 0 red -> shows 2 of 3, covered by ann#3
  ann#2 add dot at 5 5 red -> shows 3 of 3
  ann#3 color box blue -> shows 1 of 1
  ann#4 move dot by 1 1 -> undone
  ann#5 group box dot as @g -> undone

ann's board (can undo ann#3, can redo ann#4)
  shape  position     color         group
  box    0,0 (ann#1)  blue (ann#3)  - (ann#1)
  dot    5,5 (ann#2)  red (ann#2)   - (ann#2)

0 ticks, 0 messages sent, 0 lost, 0 repeated
