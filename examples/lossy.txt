// A slow network that loses and repeats messages.
people ann bo
seed 4
network loss 30 repeat 20 delay 4
ann:   add box at 0 0 red//dish
ann: add dot at +5 05 red
ann: color box dot green // both at once
wait 3
show
settle
bo: color box blue
ann: undo ann#03
wait 0
settle
