// A count passes over what is already undone, and one gesture is redone by name.
people ann
ann: add box at 0 0 red
ann: add dot at 5 5 red
ann: group box dot as @pair
ann: move @pair by 2 2
ann: color box green
ann: color dot blue
ann: undo ann#5
ann: undo 03
ann: history
ann: redo ann#4
ann: color box teal
