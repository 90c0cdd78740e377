// Each refusal of an undo with a count.
people ann bo
ann: undo 2
ann: add box at 0 0 red
ann: move box by 1 0
ann: move box by 0 1
settle
bo: undo 1
ann: undo 1
ann: undo 3
ann: undo 9223372036854775807
show
ann: redo
crash ann
ann: undo 5
restart ann
settle
