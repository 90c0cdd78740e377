ann: add box at 0 0 red -> ann#1
ann: add dot at 5 5 red -> ann#2
ann: move box dot by 10 0 -> ann#3
ann: color box green -> ann#4
ann: delete dot -> ann#5
ann: undo 3 -> undid ann#5 ann#4 ann#3
ann: color dot blue -> ann#6
ann: history
  ann#1 add box at 0 0 red -> shows 3 of 3
  ann#2 add dot at 5 5 red -> shows 2 of 3, covered by ann#6
  ann#3 move box dot by 10 0 -> undone
  ann#4 color box green -> undone
  ann#5 delete dot -> undone
  ann#6 color dot blue -> shows 1 of 1

ann's board (can undo ann#6, can redo nothing)
  shape  position     color         group
  box    0,0 (ann#1)  red (ann#1)   - (ann#1)
  dot    5,5 (ann#2)  blue (ann#6)  - (ann#2)

0 ticks, 0 messages sent, 0 lost, 0 repeated
