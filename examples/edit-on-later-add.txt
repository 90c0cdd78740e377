// Edits cover all that Ann's add set. Her next move is still made on it, so the box stays green.
people ann bo
bo: add box at 0 0 red
bo: move box by 1 1
bo: color box blue
bo: ungroup box
ann: add dot at 0 0 tan
ann: add box at 50 50 green
ann: move box by 1 1
settle
ann: move box by 1 1
bo: undo bo#3
settle
ann: undo ann#2
settle
