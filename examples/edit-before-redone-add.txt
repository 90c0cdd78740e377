// An add that was undone when the edit was made isn't the one that it's made on.
people ann bo
bo: add box at 0 0 red
bo: move box by 1 1
bo: ungroup box
bo: color box blue
ann: add dot at 0 0 tan
ann: move dot by 1 1
ann: add box at 50 50 green
ann: undo
settle
ann: color box pink
show
ann: redo ann#3
settle
show
ann: undo ann#3
settle
