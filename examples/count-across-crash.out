seed 3
network loss 40 repeat 20 delay 3
ann: add box at 0 0 red -> ann#1
ann: add dot at 5 5 red -> ann#2
ann: color box dot green -> ann#3
settle
split ann
bo: move box by 4 4 -> bo#1
ann: undo 3 -> undid ann#3 ann#2 ann#1
crash ann
restart ann
ann: undo 2 -> refused: nothing to undo
ann: add star at 1 2 purple -> ann#4
heal
settle
ann: history
  ann#1 add box at 0 0 red -> undone, but shows 2 of 3
  ann#2 add dot at 5 5 red -> undone
  ann#3 color box dot green -> undone
  ann#4 add star at 1 2 purple -> shows 3 of 3

ann's board (can undo ann#4, can redo nothing)
  shape  position     color                group
  box    4,4 (bo#1)   red (ann#1, undone)  - (ann#1, undone)
  star   1,2 (ann#4)  purple (ann#4)       - (ann#4)

bo's board (can undo bo#1, can redo nothing)
  shape  position     color                group
  box    4,4 (bo#1)   red (ann#1, undone)  - (ann#1, undone)
  star   1,2 (ann#4)  purple (ann#4)       - (ann#4)

cy's board (can undo nothing, can redo nothing)
  shape  position     color                group
  box    4,4 (bo#1)   red (ann#1, undone)  - (ann#1, undone)
  star   1,2 (ann#4)  purple (ann#4)       - (ann#4)

The boards agree.

23 ticks, 63 messages sent, 17 lost, 9 repeated
