ann: add box at 0 0 red -> ann#1
ann: add dot at 5 5 red -> ann#2
ann: color box dot green -> ann#3
ann: undo -> undid ann#3
ann: color dot blue -> ann#4
ann: redo -> refused: nothing to redo
crash ann
restart ann
ann: redo ann#3 -> redid ann#3
ann: history
  ann#1 add box at 0 0 red -> shows 2 of 3, covered by ann#3
  ann#2 add dot at 5 5 red -> shows 2 of 3, covered by ann#4
  ann#3 color box dot green -> shows 1 of 2, covered by ann#4
  ann#4 color dot blue -> shows 1 of 1
ann: undo ann#4 -> undid ann#4
ann: undo ann#3 -> undid ann#3
crash ann
restart ann
ann: redo -> redid ann#3
settle
ann: history
  ann#1 add box at 0 0 red -> shows 2 of 3, covered by ann#3
  ann#2 add dot at 5 5 red -> shows 2 of 3, covered by ann#3
  ann#3 color box dot green -> shows 2 of 2
  ann#4 color dot blue -> undone

ann's board (can undo ann#3, can redo ann#4)
  shape  position     color          group
  box    0,0 (ann#1)  green (ann#3)  - (ann#1)
  dot    5,5 (ann#2)  green (ann#3)  - (ann#2)

bo's board (can undo nothing, can redo nothing)
  shape  position     color          group
  box    0,0 (ann#1)  green (ann#3)  - (ann#1)
  dot    5,5 (ann#2)  green (ann#3)  - (ann#2)

The boards agree.

2 ticks, 12 messages sent, 0 lost, 0 repeated
