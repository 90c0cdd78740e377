network loss 20 delay 3
ann: add box at 0 0 red -> ann#1
ann: add dot at 5 5 red -> ann#2
ann: group box dot as @pair -> ann#3
settle
split bo
ann: delete @pair -> ann#4
bo: color dot blue -> bo#1
settle

ann's board (can undo ann#4, can redo nothing)
  no shapes
  box was deleted by ann#4
  dot was deleted by ann#4

bo's board (can undo bo#1, can redo nothing)
  shape  position     color        group
  box    0,0 (ann#1)  red (ann#1)  @pair (ann#3)
  dot    5,5 (ann#2)  blue (bo#1)  @pair (ann#3)

The boards differ.

heal
settle

ann's board (can undo ann#4, can redo nothing)
  shape  position     color        group
  dot    5,5 (ann#2)  blue (bo#1)  @pair (ann#3)
  box was deleted by ann#4

bo's board (can undo bo#1, can redo nothing)
  shape  position     color        group
  dot    5,5 (ann#2)  blue (bo#1)  @pair (ann#3)
  box was deleted by ann#4

The boards agree.

ann: undo -> undid ann#4
settle

ann's board (can undo ann#3, can redo ann#4)
  shape  position     color        group
  box    0,0 (ann#1)  red (ann#1)  @pair (ann#3)
  dot    5,5 (ann#2)  blue (bo#1)  @pair (ann#3)

bo's board (can undo bo#1, can redo nothing)
  shape  position     color        group
  box    0,0 (ann#1)  red (ann#1)  @pair (ann#3)
  dot    5,5 (ann#2)  blue (bo#1)  @pair (ann#3)

The boards agree.

12 ticks, 11 messages sent, 2 lost, 0 repeated
