// Two people move one group across a split, and then undo some of the moves.
people ann bo
ann: add a at 0 0 red
ann: add b at 0 0 red
ann: group a b as @g
settle
split ann
ann: move @g by 1 0
bo: move @g by 0 1
ann: move @g by 1 0
bo: move @g by 0 1
ann: move @g by 1 0
bo: move b by 0 1
heal
settle
show
ann: undo 2
bo: undo bo#2
settle
ann: move @g by 10 10
ann: undo
ann: delete @g
ann: undo
ann: redo ann#5
settle
