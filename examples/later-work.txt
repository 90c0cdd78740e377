// Ann's undo reverses her gesture on the dot, and spares Bo's later change to the box.
people ann bo
network loss 30 repeat 10 delay 4
ann: add box at 0 0 red
ann: add dot at 5 5 red
ann: color box dot green
settle
bo: color box blue
ann: undo
crash ann     // before anyone has heard of her undo
restart ann
settle
