// An undo with a count survives a crash behind a split.
people ann bo cy
seed 3
network loss 40 repeat 20 delay 3
ann: add box at 0 0 red
ann: add dot at 5 5 red
ann: color box dot green
settle
split ann
bo: move box by 4 4
ann: undo 3
crash ann
restart ann
ann: undo 2
ann: add star at 1 2 purple
heal
settle
ann: history
