// The second split takes Bo away from Ann, and Di deletes the box on her own.
people ann bo cy di
ann: add box at 0 0 red
settle
split ann bo
split bo cy
ann: color box green
bo: move box by 1 1
di: delete box
settle
show
heal
settle
show
di: undo
settle
