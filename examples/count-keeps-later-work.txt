// An undo with a count leaves Bo's later changes as they are.
people ann bo
ann: add box at 0 0 red
ann: add dot at 5 5 red
ann: color box dot green
ann: move box dot by 1 1
settle
bo: color box blue
bo: move dot by 0 7
settle
ann: undo 2
ann: add note at 9 9 teal
settle
