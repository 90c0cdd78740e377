bo: add box at 0 0 red -> bo#1
bo: move box by 1 1 -> bo#2
bo: color box blue -> bo#3
bo: ungroup box -> bo#4
ann: add dot at 0 0 tan -> ann#1
ann: add box at 50 50 green -> ann#2
ann: move box by 1 1 -> ann#3
settle
ann: move box by 1 1 -> ann#4
bo: undo bo#3 -> undid bo#3
settle
ann: undo ann#2 -> undid ann#2
settle

ann's board (can undo ann#4, can redo ann#2)
  shape  position       color                  group
  box    52,52 (ann#4)  green (ann#2, undone)  - (bo#4)
  dot    0,0 (ann#1)    tan (ann#1)            - (ann#1)

bo's board (can undo bo#4, can redo bo#3)
  shape  position       color                  group
  box    52,52 (ann#4)  green (ann#2, undone)  - (bo#4)
  dot    0,0 (ann#1)    tan (ann#1)            - (ann#1)

The boards agree.

3 ticks, 21 messages sent, 0 lost, 0 repeated
