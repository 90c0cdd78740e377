ann: add box at 0 0 red -> ann#1
settle
bo: move box by 10 0 -> bo#1
ann: undo -> undid ann#1
settle

ann's board (can undo nothing, can redo ann#1)
  shape  position     color                group
  box    10,0 (bo#1)  red (ann#1, undone)  - (ann#1, undone)

bo's board (can undo bo#1, can redo nothing)
  shape  position     color                group
  box    10,0 (bo#1)  red (ann#1, undone)  - (ann#1, undone)

The boards agree.

bo: undo -> undid bo#1
settle

ann's board (can undo nothing, can redo ann#1)
  no shapes

bo's board (can undo nothing, can redo bo#1)
  no shapes

The boards agree.

3 ticks, 9 messages sent, 0 lost, 0 repeated
