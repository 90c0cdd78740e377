// Edits, crashes and restarts that are refused, and a group that someone else joins.
people ann bo
ann: add box at 9223372036854775807 0 red
ann: add dot at 5 5 red
ann: add box at 0 0 blue
ann: group box dot as @g
ann: move @g by 1 0
ann: move @g dot by -7 2
restart bo
crash bo
crash bo
settle
show
restart bo
settle
bo: add star at 1 1 tan
bo: group star as @g
bo: color @g blue
settle
