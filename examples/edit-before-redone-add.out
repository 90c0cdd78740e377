bo: add box at 0 0 red -> bo#1
bo: move box by 1 1 -> bo#2
bo: ungroup box -> bo#3
bo: color box blue -> bo#4
ann: add dot at 0 0 tan -> ann#1
ann: move dot by 1 1 -> ann#2
ann: add box at 50 50 green -> ann#3
ann: undo -> undid ann#3
settle
ann: color box pink -> ann#4

ann's board (can undo ann#4, can redo nothing)
  shape  position     color         group
  box    1,1 (bo#2)   pink (ann#4)  - (bo#3)
  dot    1,1 (ann#2)  tan (ann#1)   - (ann#1)

bo's board (can undo bo#4, can redo nothing)
  shape  position     color        group
  box    1,1 (bo#2)   blue (bo#4)  - (bo#3)
  dot    1,1 (ann#2)  tan (ann#1)  - (ann#1)

The boards differ.

ann: redo ann#3 -> redid ann#3
settle

ann's board (can undo ann#4, can redo nothing)
  shape  position       color         group
  box    50,50 (ann#3)  pink (ann#4)  - (bo#3)
  dot    1,1 (ann#2)    tan (ann#1)   - (ann#1)

bo's board (can undo bo#4, can redo nothing)
  shape  position       color         group
  box    50,50 (ann#3)  pink (ann#4)  - (bo#3)
  dot    1,1 (ann#2)    tan (ann#1)   - (ann#1)

The boards agree.

ann: undo ann#3 -> undid ann#3
settle

ann's board (can undo ann#4, can redo ann#3)
  shape  position     color         group
  box    1,1 (bo#2)   pink (ann#4)  - (bo#3)
  dot    1,1 (ann#2)  tan (ann#1)   - (ann#1)

bo's board (can undo bo#4, can redo nothing)
  shape  position     color         group
  box    1,1 (bo#2)   pink (ann#4)  - (bo#3)
  dot    1,1 (ann#2)  tan (ann#1)   - (ann#1)

The boards agree.

3 ticks, 23 messages sent, 0 lost, 0 repeated
