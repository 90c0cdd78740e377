// One undo takes back three gestures, and the history lists each.
people ann
ann: add box at 0 0 red
ann: add dot at 5 5 red
ann: move box dot by 10 0
ann: color box green
ann: delete dot
ann: undo 3
ann: color dot blue
ann: history
