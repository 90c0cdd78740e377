// Each refusal of an undo or a redo by name, and of a history.
people ann bo
ann: history
ann: add box at 0 0 red
ann: color box blue
settle
bo: undo ann#2
ann: redo bo#7
ann: undo ann#3
ann: redo ann#2
ann: undo ann#2
ann: undo ann#2
crash ann
ann: undo bo#1
ann: history
restart ann
settle
