bo: add box at 0 0 red -> bo#1
bo: move box by 1 1 -> bo#2
bo: color box blue -> bo#3
bo: move box by 1 1 -> bo#4
bo: group box as @g -> bo#5
ann: add dot at 0 0 tan -> ann#1
ann: move dot by 1 1 -> ann#2
ann: add box at 50 50 green -> ann#3
settle
cy: color @g pink -> cy#1
settle
bo: undo bo#4 -> undid bo#4
crash ann
restart ann
ann: undo -> undid ann#3
settle
ann: history box
  ann#3 add box at 50 50 green -> undone, but shows 1 of 3

ann's board (can undo ann#2, can redo ann#3)
  shape  position               color        group
  box    50,50 (ann#3, undone)  pink (cy#1)  @g (bo#5)
  dot    1,1 (ann#2)            tan (ann#1)  - (ann#1)

bo's board (can undo bo#5, can redo bo#4)
  shape  position               color        group
  box    50,50 (ann#3, undone)  pink (cy#1)  @g (bo#5)
  dot    1,1 (ann#2)            tan (ann#1)  - (ann#1)

cy's board (can undo cy#1, can redo nothing)
  shape  position               color        group
  box    50,50 (ann#3, undone)  pink (cy#1)  @g (bo#5)
  dot    1,1 (ann#2)            tan (ann#1)  - (ann#1)

The boards agree.

cy: undo -> undid cy#1
settle

ann's board (can undo ann#2, can redo ann#3)
  shape  position     color        group
  box    1,1 (bo#2)   blue (bo#3)  @g (bo#5)
  dot    1,1 (ann#2)  tan (ann#1)  - (ann#1)

bo's board (can undo bo#5, can redo bo#4)
  shape  position     color        group
  box    1,1 (bo#2)   blue (bo#3)  @g (bo#5)
  dot    1,1 (ann#2)  tan (ann#1)  - (ann#1)

cy's board (can undo nothing, can redo cy#1)
  shape  position     color        group
  box    1,1 (bo#2)   blue (bo#3)  @g (bo#5)
  dot    1,1 (ann#2)  tan (ann#1)  - (ann#1)

The boards agree.

4 ticks, 70 messages sent, 0 lost, 0 repeated
