bo: add box at 0 0 red -> bo#1
bo: color box blue -> bo#2
bo: color box navy -> bo#3
bo: move box by 1 1 -> bo#4
bo: color box teal -> bo#5
bo: group box as @g -> bo#6
ann: add box at 50 50 green -> ann#1
cy: add box at 70 70 gold -> cy#1
cy: color box pink -> cy#2
cy: undo 2 -> undid cy#2 cy#1
ann: undo -> undid ann#1
ann: add box at 60 60 lime -> ann#2
settle
cy: color box gray -> cy#3
bo: undo bo#4 -> undid bo#4
settle
ann: undo -> undid ann#2
settle

ann's board (can undo nothing, can redo ann#2)
  shape  position               color        group
  box    60,60 (ann#2, undone)  gray (cy#3)  @g (bo#6)

bo's board (can undo bo#6, can redo bo#4)
  shape  position               color        group
  box    60,60 (ann#2, undone)  gray (cy#3)  @g (bo#6)

cy's board (can undo cy#3, can redo nothing)
  shape  position               color        group
  box    60,60 (ann#2, undone)  gray (cy#3)  @g (bo#6)

The boards agree.

3 ticks, 82 messages sent, 0 lost, 0 repeated
