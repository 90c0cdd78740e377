// Ann takes back a mistaken move, and keeps the four gestures that she made after it.
people ann bo
ann: add idea at 0 0 yellow
ann: add note at 10 0 yellow
ann: move idea note by 500 500
ann: add plan at 0 30 blue
ann: color idea green
ann: group idea plan as @next
ann: color note pink
settle
bo: move note by 1 1
settle
ann: history
ann: undo ann#3
settle
ann: history note
bo: history
