// Three of ten gestures that were undone at once are redone by name, after a new one.
people ann bo
ann: add box at 0 0 red
ann: add dot at 5 5 red
ann: group box dot as @g
ann: move @g by 1 0
ann: move @g by 1 0
ann: move @g by 1 0
ann: move @g by 1 0
ann: move @g by 1 0
ann: move @g by 1 0
ann: move @g by 1 0
ann: move @g by 1 0
ann: move @g by 1 0
ann: ungroup dot
ann: undo 10
ann: color @g blue
settle
ann: redo ann#8
ann: redo ann#13
ann: redo ann#5
ann: move @g by 0 1
crash ann
restart ann
ann: history dot
settle
