// A group means the shapes that the board shows in it, as undos and redos change those.
people ann bo
ann: add a at 0 0 red
ann: add b at 0 0 red
ann: add c at 0 0 red
ann: group a b c as @g
settle
bo: group a as @h
bo: delete b
bo: add b at 9 9 blue
settle
ann: move @g by 1 0
bo: undo 3
settle
ann: move @g by 0 1
ann: color @h pink
ann: undo ann#4
ann: move @g by 5 5
ann: redo ann#4
ann: color @g green
settle
