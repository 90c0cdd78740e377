// The same goes for an edit of a group by someone else, until that's undone too.
people ann bo cy
bo: add box at 0 0 red
bo: move box by 1 1
bo: color box blue
bo: move box by 1 1
bo: group box as @g
ann: add dot at 0 0 tan
ann: move dot by 1 1
ann: add box at 50 50 green
settle
cy: color @g pink
settle
bo: undo bo#4
crash ann
restart ann
ann: undo
settle
ann: history box
show
cy: undo
settle
