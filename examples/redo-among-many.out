ann: add box at 0 0 red -> ann#1
ann: add dot at 5 5 red -> ann#2
ann: group box dot as @g -> ann#3
ann: move @g by 1 0 -> ann#4
ann: move @g by 1 0 -> ann#5
ann: move @g by 1 0 -> ann#6
ann: move @g by 1 0 -> ann#7
ann: move @g by 1 0 -> ann#8
ann: move @g by 1 0 -> ann#9
ann: move @g by 1 0 -> ann#10
ann: move @g by 1 0 -> ann#11
ann: move @g by 1 0 -> ann#12
ann: ungroup dot -> ann#13
ann: undo 10 -> undid ann#13 ann#12 ann#11 ann#10 ann#9 ann#8 ann#7 ann#6 ann#5 ann#4
ann: color @g blue -> ann#14
settle
ann: redo ann#8 -> redid ann#8
ann: redo ann#13 -> redid ann#13
ann: redo ann#5 -> redid ann#5
ann: move @g by 0 1 -> ann#15
crash ann
restart ann
ann: history dot
  ann#2 add dot at 5 5 red -> shows 0 of 3, covered by ann#8 ann#13 ann#14
  ann#3 group box dot as @g -> shows 1 of 2, covered by ann#13
  ann#4 move @g by 1 0 -> undone
  ann#5 move @g by 1 0 -> shows 0 of 2, covered by ann#8 ann#15
  ann#6 move @g by 1 0 -> undone
  ann#7 move @g by 1 0 -> undone
  ann#8 move @g by 1 0 -> shows 1 of 2, covered by ann#15
  ann#9 move @g by 1 0 -> undone
  ann#10 move @g by 1 0 -> undone
  ann#11 move @g by 1 0 -> undone
  ann#12 move @g by 1 0 -> undone
  ann#13 ungroup dot -> shows 1 of 1
  ann#14 color @g blue -> shows 2 of 2
settle

ann's board (can undo ann#15, can redo nothing)
  shape  position      color          group
  box    5,1 (ann#15)  blue (ann#14)  @g (ann#3)
  dot    10,5 (ann#8)  blue (ann#14)  - (ann#13)

bo's board (can undo nothing, can redo nothing)
  shape  position      color          group
  box    5,1 (ann#15)  blue (ann#14)  @g (ann#3)
  dot    10,5 (ann#8)  blue (ann#14)  - (ann#13)

The boards agree.

4 ticks, 32 messages sent, 0 lost, 0 repeated
