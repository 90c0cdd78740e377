ann: add idea at 0 0 yellow -> ann#1
ann: add note at 10 0 yellow -> ann#2
ann: move idea note by 500 500 -> ann#3
ann: add plan at 0 30 blue -> ann#4
ann: color idea green -> ann#5
ann: group idea plan as @next -> ann#6
ann: color note pink -> ann#7
settle
bo: move note by 1 1 -> bo#1
settle
ann: history
  ann#1 add idea at 0 0 yellow -> shows 0 of 3, covered by ann#3 ann#5 ann#6
  ann#2 add note at 10 0 yellow -> shows 1 of 3, covered by ann#7 bo#1
  ann#3 move idea note by 500 500 -> shows 1 of 2, covered by bo#1
  ann#4 add plan at 0 30 blue -> shows 2 of 3, covered by ann#6
  ann#5 color idea green -> shows 1 of 1
  ann#6 group idea plan as @next -> shows 2 of 2
  ann#7 color note pink -> shows 1 of 1
ann: undo ann#3 -> undid ann#3
settle
ann: history note
  ann#2 add note at 10 0 yellow -> shows 1 of 3, covered by ann#7 bo#1
  ann#3 move idea note by 500 500 -> undone
  ann#7 color note pink -> shows 1 of 1
bo: history
  bo#1 move note by 1 1 -> shows 1 of 1

ann's board (can undo ann#7, can redo ann#3)
  shape  position        color          group
  idea   0,0 (ann#1)     green (ann#5)  @next (ann#6)
  note   511,501 (bo#1)  pink (ann#7)   - (ann#2)
  plan   0,30 (ann#4)    blue (ann#4)   @next (ann#6)

bo's board (can undo bo#1, can redo nothing)
  shape  position        color          group
  idea   0,0 (ann#1)     green (ann#5)  @next (ann#6)
  note   511,501 (bo#1)  pink (ann#7)   - (ann#2)
  plan   0,30 (ann#4)    blue (ann#4)   @next (ann#6)

The boards agree.

3 ticks, 20 messages sent, 0 lost, 0 repeated
