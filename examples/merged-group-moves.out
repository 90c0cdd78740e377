ann: add a at 0 0 red -> ann#1
ann: add b at 0 0 red -> ann#2
ann: group a b as @g -> ann#3
settle
split ann
ann: move @g by 1 0 -> ann#4
bo: move @g by 0 1 -> bo#1
ann: move @g by 1 0 -> ann#5
bo: move @g by 0 1 -> bo#2
ann: move @g by 1 0 -> ann#6
bo: move b by 0 1 -> bo#3
heal
settle

ann's board (can undo ann#6, can redo nothing)
  shape  position     color        group
  a      3,0 (ann#6)  red (ann#1)  @g (ann#3)
  b      0,3 (bo#3)   red (ann#2)  @g (ann#3)

bo's board (can undo bo#3, can redo nothing)
  shape  position     color        group
  a      3,0 (ann#6)  red (ann#1)  @g (ann#3)
  b      0,3 (bo#3)   red (ann#2)  @g (ann#3)

The boards agree.

ann: undo 2 -> undid ann#6 ann#5
bo: undo bo#2 -> undid bo#2
settle
ann: move @g by 10 10 -> ann#7
ann: undo -> undid ann#7
ann: delete @g -> ann#8
ann: undo -> undid ann#8
ann: redo ann#5 -> redid ann#5
settle

ann's board (can undo ann#5, can redo ann#8)
  shape  position     color        group
  a      2,0 (ann#5)  red (ann#1)  @g (ann#3)
  b      0,3 (bo#3)   red (ann#2)  @g (ann#3)

bo's board (can undo bo#3, can redo bo#2)
  shape  position     color        group
  a      2,0 (ann#5)  red (ann#1)  @g (ann#3)
  b      0,3 (bo#3)   red (ann#2)  @g (ann#3)

The boards agree.

4 ticks, 27 messages sent, 0 lost, 0 repeated
