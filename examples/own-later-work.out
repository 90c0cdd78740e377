ann: add box at 0 0 red -> ann#1
ann: group box as @old -> ann#2
ann: delete box -> ann#3
ann: add box at 50 50 teal -> ann#4
ann: move box by 1 1 -> ann#5
ann: undo ann#4 -> undid ann#4
ann: undo ann#3 -> undid ann#3
ann: history
  ann#1 add box at 0 0 red -> shows 0 of 3, covered by ann#4 ann#5
  ann#2 group box as @old -> shows 0 of 1, covered by ann#4
  ann#3 delete box -> undone
  ann#4 add box at 50 50 teal -> undone, but shows 2 of 3
  ann#5 move box by 1 1 -> shows 1 of 1

ann's board (can undo ann#5, can redo ann#3)
  shape  position       color                 group
  box    51,51 (ann#5)  teal (ann#4, undone)  - (ann#4, undone)

bo's board (can undo nothing, can redo nothing)
  no shapes

The boards differ.

ann: undo -> undid ann#5
ann: history
  ann#1 add box at 0 0 red -> shows 2 of 3, covered by ann#2
  ann#2 group box as @old -> shows 1 of 1
  ann#3 delete box -> undone
  ann#4 add box at 50 50 teal -> undone
  ann#5 move box by 1 1 -> undone
settle

ann's board (can undo ann#2, can redo ann#5)
  shape  position     color        group
  box    0,0 (ann#1)  red (ann#1)  @old (ann#2)

bo's board (can undo nothing, can redo nothing)
  shape  position     color        group
  box    0,0 (ann#1)  red (ann#1)  @old (ann#2)

The boards agree.

1 tick, 10 messages sent, 0 lost, 0 repeated
