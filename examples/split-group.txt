// Ann deletes a group while Bo, who can't hear her, carries on with one of its shapes.
people ann bo
network loss 20 delay 3
ann: add box at 0 0 red
ann: add dot at 5 5 red
ann: group box dot as @pair
settle
split bo
ann: delete @pair
bo: color dot blue
settle
show
heal
settle
show        // Bo's change counts as the later one, so the dot is back.
ann: undo   // This brings back the box, and leaves the dot blue.
settle
