ann: add a at 0 0 red -> ann#1
ann: add b at 0 0 red -> ann#2
ann: add c at 0 0 red -> ann#3
ann: group a b c as @g -> ann#4
settle
bo: group a as @h -> bo#1
bo: delete b -> bo#2
bo: add b at 9 9 blue -> bo#3
settle
ann: move @g by 1 0 -> ann#5
bo: undo 3 -> undid bo#3 bo#2 bo#1
settle
ann: move @g by 0 1 -> ann#6
ann: color @h pink -> refused: @h isn't on this board
ann: undo ann#4 -> undid ann#4
ann: move @g by 5 5 -> refused: @g isn't on this board
ann: redo ann#4 -> redid ann#4
ann: color @g green -> ann#7
settle

ann's board (can undo ann#7, can redo nothing)
  shape  position     color          group
  a      0,1 (ann#6)  green (ann#7)  @g (ann#4)
  b      0,1 (ann#6)  green (ann#7)  @g (ann#4)
  c      1,1 (ann#6)  green (ann#7)  @g (ann#4)

bo's board (can undo nothing, can redo bo#1 bo#2 bo#3)
  shape  position     color          group
  a      0,1 (ann#6)  green (ann#7)  @g (ann#4)
  b      0,1 (ann#6)  green (ann#7)  @g (ann#4)
  c      1,1 (ann#6)  green (ann#7)  @g (ann#4)

The boards agree.

4 ticks, 27 messages sent, 0 lost, 0 repeated
