ann: history
  no gestures
ann: add box at 0 0 red -> ann#1
ann: color box blue -> ann#2
settle
bo: undo ann#2 -> refused: ann#2 is someone else's
ann: redo bo#7 -> refused: bo#7 is someone else's
ann: undo ann#3 -> refused: ann#3 hasn't been made
ann: redo ann#2 -> refused: ann#2 isn't undone
ann: undo ann#2 -> undid ann#2
ann: undo ann#2 -> refused: ann#2 is already undone
crash ann
ann: undo bo#1 -> refused: the node is down
ann: history -> refused: the node is down
restart ann
settle

ann's board (can undo ann#1, can redo ann#2)
  shape  position     color        group
  box    0,0 (ann#1)  red (ann#1)  - (ann#1)

bo's board (can undo nothing, can redo nothing)
  shape  position     color        group
  box    0,0 (ann#1)  red (ann#1)  - (ann#1)

The boards agree.

4 ticks, 7 messages sent, 0 lost, 0 repeated
