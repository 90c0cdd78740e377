// Ann's history follows her own board, on a bad network that splits and heals.
people ann bo cy
seed 5
network loss 40 repeat 20 delay 3
ann: add box at 0 0 red
ann: add dot at 5 5 red
ann: color box dot green
ann: move box by 2 2
settle
split ann
ann: undo ann#3
cy: color box blue
bo: move dot by 1 0
settle
ann: history
crash ann
restart ann
ann: group box as @g
ann: redo ann#3
ann: undo ann#4
heal
settle
ann: history
