ann: add box at 0 0 red -> ann#1
ann: add dot at 5 5 red -> ann#2
ann: color box dot green -> ann#3
ann: move box dot by 1 1 -> ann#4
settle
bo: color box blue -> bo#1
bo: move dot by 0 7 -> bo#2
settle
ann: undo 2 -> undid ann#4 ann#3
ann: add note at 9 9 teal -> ann#5
settle

ann's board (can undo ann#5, can redo nothing)
  shape  position     color         group
  box    0,0 (ann#1)  blue (bo#1)   - (ann#1)
  dot    6,13 (bo#2)  red (ann#2)   - (ann#2)
  note   9,9 (ann#5)  teal (ann#5)  - (ann#5)

bo's board (can undo bo#2, can redo nothing)
  shape  position     color         group
  box    0,0 (ann#1)  blue (bo#1)   - (ann#1)
  dot    6,13 (bo#2)  red (ann#2)   - (ann#2)
  note   9,9 (ann#5)  teal (ann#5)  - (ann#5)

The boards agree.

3 ticks, 17 messages sent, 0 lost, 0 repeated
