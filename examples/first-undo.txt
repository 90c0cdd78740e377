// Ann colors two shapes in one gesture. She undoes it after Bo has recolored one of them.
people ann bo
ann: add box at 0 0 red
ann: add dot at 5 5 red
ann: color box dot green
settle
bo: color box blue
ann: undo
settle
