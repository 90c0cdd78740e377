// Twelve people are a crowd. Eight of them catch up on 160 moves once the split heals.
people p1 p2 p3 p4 p5 p6 p7 p8 p9 p10 p11 p12
p1: add box at 0 0 red
settle
split p1 p2 p3 p4
p1: move box by 1 1
p1: move box by 1 1
p1: move box by 1 1
p1: move box by 1 1
p1: move box by 1 1
p1: move box by 1 1
p1: move box by 1 1
p1: move box by 1 1
p1: move box by 1 1
p1: move box by 1 1
p1: move box by 1 1
p1: move box by 1 1
p1: move box by 1 1
p1: move box by 1 1
p1: move box by 1 1
p1: move box by 1 1
p1: move box by 1 1
p1: move box by 1 1
p1: move box by 1 1
p1: move box by 1 1
p1: move box by 1 1
p1: move box by 1 1
p1: move box by 1 1
p1: move box by 1 1
p1: move box by 1 1
p1: move box by 1 1
p1: move box by 1 1
p1: move box by 1 1
p1: move box by 1 1
p1: move box by 1 1
p1: move box by 1 1
p1: move box by 1 1
p1: move box by 1 1
p1: move box by 1 1
p1: move box by 1 1
p1: move box by 1 1
p1: move box by 1 1
p1: move box by 1 1
p1: move box by 1 1
p1: move box by 1 1
p2: move box by 2 1
p2: move box by 2 1
p2: move box by 2 1
p2: move box by 2 1
p2: move box by 2 1
p2: move box by 2 1
p2: move box by 2 1
p2: move box by 2 1
p2: move box by 2 1
p2: move box by 2 1
p2: move box by 2 1
p2: move box by 2 1
p2: move box by 2 1
p2: move box by 2 1
p2: move box by 2 1
p2: move box by 2 1
p2: move box by 2 1
p2: move box by 2 1
p2: move box by 2 1
p2: move box by 2 1
p2: move box by 2 1
p2: move box by 2 1
p2: move box by 2 1
p2: move box by 2 1
p2: move box by 2 1
p2: move box by 2 1
p2: move box by 2 1
p2: move box by 2 1
p2: move box by 2 1
p2: move box by 2 1
p2: move box by 2 1
p2: move box by 2 1
p2: move box by 2 1
p2: move box by 2 1
p2: move box by 2 1
p2: move box by 2 1
p2: move box by 2 1
p2: move box by 2 1
p2: move box by 2 1
p2: move box by 2 1
p3: move box by 3 1
p3: move box by 3 1
p3: move box by 3 1
p3: move box by 3 1
p3: move box by 3 1
p3: move box by 3 1
p3: move box by 3 1
p3: move box by 3 1
p3: move box by 3 1
p3: move box by 3 1
p3: move box by 3 1
p3: move box by 3 1
p3: move box by 3 1
p3: move box by 3 1
p3: move box by 3 1
p3: move box by 3 1
p3: move box by 3 1
p3: move box by 3 1
p3: move box by 3 1
p3: move box by 3 1
p3: move box by 3 1
p3: move box by 3 1
p3: move box by 3 1
p3: move box by 3 1
p3: move box by 3 1
p3: move box by 3 1
p3: move box by 3 1
p3: move box by 3 1
p3: move box by 3 1
p3: move box by 3 1
p3: move box by 3 1
p3: move box by 3 1
p3: move box by 3 1
p3: move box by 3 1
p3: move box by 3 1
p3: move box by 3 1
p3: move box by 3 1
p3: move box by 3 1
p3: move box by 3 1
p3: move box by 3 1
p4: move box by 4 1
p4: move box by 4 1
p4: move box by 4 1
p4: move box by 4 1
p4: move box by 4 1
p4: move box by 4 1
p4: move box by 4 1
p4: move box by 4 1
p4: move box by 4 1
p4: move box by 4 1
p4: move box by 4 1
p4: move box by 4 1
p4: move box by 4 1
p4: move box by 4 1
p4: move box by 4 1
p4: move box by 4 1
p4: move box by 4 1
p4: move box by 4 1
p4: move box by 4 1
p4: move box by 4 1
p4: move box by 4 1
p4: move box by 4 1
p4: move box by 4 1
p4: move box by 4 1
p4: move box by 4 1
p4: move box by 4 1
p4: move box by 4 1
p4: move box by 4 1
p4: move box by 4 1
p4: move box by 4 1
p4: move box by 4 1
p4: move box by 4 1
p4: move box by 4 1
p4: move box by 4 1
p4: move box by 4 1
p4: move box by 4 1
p4: move box by 4 1
p4: move box by 4 1
p4: move box by 4 1
p4: move box by 4 1
settle
heal
p4: undo 2
settle
