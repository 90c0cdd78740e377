// Of four adds of one name, the edit is made on the latest that stands.
people ann bo cy
bo: add box at 0 0 red
bo: color box blue
bo: color box navy
bo: move box by 1 1
bo: color box teal
bo: group box as @g
ann: add box at 50 50 green
cy: add box at 70 70 gold
cy: color box pink
cy: undo 2
ann: undo
ann: add box at 60 60 lime
settle
cy: color box gray
bo: undo bo#4
settle
ann: undo
settle
