// Ann undoes the add of a shape that Bo has worked on. It stays until he undoes his work too.
people ann bo
ann: add box at 0 0 red
settle
bo: move box by 10 0
ann: undo
settle
show
bo: undo
settle
