// A plain redo brings back all that one undo took, after a crash too, less what was redone by name.
people ann
ann: add box at 0 0 red
ann: move box by 1 1
ann: color box green
ann: group box as @pair
ann: undo
ann: undo 2
crash ann
restart ann
show
ann: redo
show
ann: undo 3
ann: redo ann#2
ann: redo
ann: redo
