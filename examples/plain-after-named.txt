// What a plain undo and a plain redo take, once others were taken by name.
people ann
ann: add box at 0 0 red
ann: add dot at 5 5 red
ann: color box blue
ann: move dot by 1 1
ann: group box dot as @g
ann: undo ann#3
ann: undo
ann: undo ann#4
ann: redo ann#5
show
ann: redo
ann: redo
ann: redo
ann: undo
ann: undo
ann: history
