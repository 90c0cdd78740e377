// Ann's undone add stays under her own later move.
people ann bo
ann: add box at 0 0 red
ann: group box as @old
ann: delete box
ann: add box at 50 50 teal
ann: move box by 1 1
ann: undo ann#4
ann: undo ann#3
ann: history
show
ann: undo
ann: history
settle
