// A gesture can be redone by name after a new one, and after a crash.
people ann bo
ann: add box at 0 0 red
ann: add dot at 5 5 red
ann: color box dot green
ann: undo
ann: color dot blue
ann: redo
crash ann
restart ann
ann: redo ann#3
ann: history
ann: undo ann#4
ann: undo ann#3
crash ann
restart ann
ann: redo
settle
ann: history
