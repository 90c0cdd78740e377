ann: add box at 9223372036854775807 0 red -> ann#1
ann: add dot at 5 5 red -> ann#2
ann: add box at 0 0 blue -> refused: box is already on this board
ann: group box dot as @g -> ann#3
ann: move @g by 1 0 -> refused: box's position wouldn't fit in 64 bits
ann: move @g dot by -7 2 -> ann#4
restart bo -> refused: the node is already running
crash bo
crash bo -> refused: the node is down
settle

ann's board (can undo ann#4, can redo nothing)
  shape  position                       color        group
  box    9223372036854775800,2 (ann#4)  red (ann#1)  @g (ann#3)
  dot    -2,7 (ann#4)                   red (ann#2)  @g (ann#3)

bo is down

restart bo
settle
bo: add star at 1 1 tan -> bo#1
bo: group star as @g -> bo#2
bo: color @g blue -> bo#3
settle

ann's board (can undo ann#4, can redo nothing)
  shape  position                       color        group
  box    9223372036854775800,2 (ann#4)  blue (bo#3)  @g (ann#3)
  dot    -2,7 (ann#4)                   blue (bo#3)  @g (ann#3)
  star   1,1 (bo#1)                     blue (bo#3)  @g (bo#2)

bo's board (can undo bo#3, can redo nothing)
  shape  position                       color        group
  box    9223372036854775800,2 (ann#4)  blue (bo#3)  @g (ann#3)
  dot    -2,7 (ann#4)                   blue (bo#3)  @g (ann#3)
  star   1,1 (bo#1)                     blue (bo#3)  @g (bo#2)

The boards agree.

2 ticks, 13 messages sent, 0 lost, 0 repeated
