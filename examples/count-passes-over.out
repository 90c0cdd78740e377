ann: add box at 0 0 red -> ann#1
ann: add dot at 5 5 red -> ann#2
ann: group box dot as @pair -> ann#3
ann: move @pair by 2 2 -> ann#4
ann: color box green -> ann#5
ann: color dot blue -> ann#6
ann: undo ann#5 -> undid ann#5
ann: undo 03 -> undid ann#6 ann#4 ann#3
ann: history
  ann#1 add box at 0 0 red -> shows 3 of 3
  ann#2 add dot at 5 5 red -> shows 3 of 3
  ann#3 group box dot as @pair -> undone
  ann#4 move @pair by 2 2 -> undone
  ann#5 color box green -> undone
  ann#6 color dot blue -> undone
ann: redo ann#4 -> redid ann#4
ann: color box teal -> ann#7

ann's board (can undo ann#7, can redo nothing)
  shape  position     color         group
  box    2,2 (ann#4)  teal (ann#7)  - (ann#1)
  dot    7,7 (ann#4)  red (ann#2)   - (ann#2)

0 ticks, 0 messages sent, 0 lost, 0 repeated
