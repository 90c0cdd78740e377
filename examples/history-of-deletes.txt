// A history with a delete that Bo's later work has partly covered.
people ann bo
ann: add box at 0 0 red
ann: add dot at 5 5 red
ann: group box dot as @g
settle
ann: delete @g
bo: color dot blue
settle
ann: add star at 9 9 gold
ann: history
ann: history box
ann: history cloud
ann: undo ann#4
settle
