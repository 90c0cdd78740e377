ann: undo 2 -> refused: nothing to undo
ann: add box at 0 0 red -> ann#1
ann: move box by 1 0 -> ann#2
ann: move box by 0 1 -> ann#3
settle
bo: undo 1 -> refused: nothing to undo
ann: undo 1 -> undid ann#3
ann: undo 3 -> refused: only 2 to undo
ann: undo 9223372036854775807 -> refused: only 2 to undo

ann's board (can undo ann#2, can redo ann#3)
  shape  position     color        group
  box    1,0 (ann#2)  red (ann#1)  - (ann#1)

bo's board (can undo nothing, can redo nothing)
  shape  position     color        group
  box    1,1 (ann#3)  red (ann#1)  - (ann#1)

The boards differ.

ann: redo -> redid ann#3
crash ann
ann: undo 5 -> refused: the node is down
restart ann
settle

ann's board (can undo ann#3, can redo nothing)
  shape  position     color        group
  box    1,1 (ann#3)  red (ann#1)  - (ann#1)

bo's board (can undo nothing, can redo nothing)
  shape  position     color        group
  box    1,1 (ann#3)  red (ann#1)  - (ann#1)

The boards agree.

4 ticks, 9 messages sent, 0 lost, 0 repeated
