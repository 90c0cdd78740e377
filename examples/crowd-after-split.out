p1: add box at 0 0 red -> p1#1
settle
split p1 p2 p3 p4
p1: move box by 1 1 -> p1#2
p1: move box by 1 1 -> p1#3
p1: move box by 1 1 -> p1#4
p1: move box by 1 1 -> p1#5
p1: move box by 1 1 -> p1#6
p1: move box by 1 1 -> p1#7
p1: move box by 1 1 -> p1#8
p1: move box by 1 1 -> p1#9
p1: move box by 1 1 -> p1#10
p1: move box by 1 1 -> p1#11
p1: move box by 1 1 -> p1#12
p1: move box by 1 1 -> p1#13
p1: move box by 1 1 -> p1#14
p1: move box by 1 1 -> p1#15
p1: move box by 1 1 -> p1#16
p1: move box by 1 1 -> p1#17
p1: move box by 1 1 -> p1#18
p1: move box by 1 1 -> p1#19
p1: move box by 1 1 -> p1#20
p1: move box by 1 1 -> p1#21
p1: move box by 1 1 -> p1#22
p1: move box by 1 1 -> p1#23
p1: move box by 1 1 -> p1#24
p1: move box by 1 1 -> p1#25
p1: move box by 1 1 -> p1#26
p1: move box by 1 1 -> p1#27
p1: move box by 1 1 -> p1#28
p1: move box by 1 1 -> p1#29
p1: move box by 1 1 -> p1#30
p1: move box by 1 1 -> p1#31
p1: move box by 1 1 -> p1#32
p1: move box by 1 1 -> p1#33
p1: move box by 1 1 -> p1#34
p1: move box by 1 1 -> p1#35
p1: move box by 1 1 -> p1#36
p1: move box by 1 1 -> p1#37
p1: move box by 1 1 -> p1#38
p1: move box by 1 1 -> p1#39
p1: move box by 1 1 -> p1#40
p1: move box by 1 1 -> p1#41
p2: move box by 2 1 -> p2#1
p2: move box by 2 1 -> p2#2
p2: move box by 2 1 -> p2#3
p2: move box by 2 1 -> p2#4
p2: move box by 2 1 -> p2#5
p2: move box by 2 1 -> p2#6
p2: move box by 2 1 -> p2#7
p2: move box by 2 1 -> p2#8
p2: move box by 2 1 -> p2#9
p2: move box by 2 1 -> p2#10
p2: move box by 2 1 -> p2#11
p2: move box by 2 1 -> p2#12
p2: move box by 2 1 -> p2#13
p2: move box by 2 1 -> p2#14
p2: move box by 2 1 -> p2#15
p2: move box by 2 1 -> p2#16
p2: move box by 2 1 -> p2#17
p2: move box by 2 1 -> p2#18
p2: move box by 2 1 -> p2#19
p2: move box by 2 1 -> p2#20
p2: move box by 2 1 -> p2#21
p2: move box by 2 1 -> p2#22
p2: move box by 2 1 -> p2#23
p2: move box by 2 1 -> p2#24
p2: move box by 2 1 -> p2#25
p2: move box by 2 1 -> p2#26
p2: move box by 2 1 -> p2#27
p2: move box by 2 1 -> p2#28
p2: move box by 2 1 -> p2#29
p2: move box by 2 1 -> p2#30
p2: move box by 2 1 -> p2#31
p2: move box by 2 1 -> p2#32
p2: move box by 2 1 -> p2#33
p2: move box by 2 1 -> p2#34
p2: move box by 2 1 -> p2#35
p2: move box by 2 1 -> p2#36
p2: move box by 2 1 -> p2#37
p2: move box by 2 1 -> p2#38
p2: move box by 2 1 -> p2#39
p2: move box by 2 1 -> p2#40
p3: move box by 3 1 -> p3#1
p3: move box by 3 1 -> p3#2
p3: move box by 3 1 -> p3#3
p3: move box by 3 1 -> p3#4
p3: move box by 3 1 -> p3#5
p3: move box by 3 1 -> p3#6
p3: move box by 3 1 -> p3#7
p3: move box by 3 1 -> p3#8
p3: move box by 3 1 -> p3#9
p3: move box by 3 1 -> p3#10
p3: move box by 3 1 -> p3#11
p3: move box by 3 1 -> p3#12
p3: move box by 3 1 -> p3#13
p3: move box by 3 1 -> p3#14
p3: move box by 3 1 -> p3#15
p3: move box by 3 1 -> p3#16
p3: move box by 3 1 -> p3#17
p3: move box by 3 1 -> p3#18
p3: move box by 3 1 -> p3#19
p3: move box by 3 1 -> p3#20
p3: move box by 3 1 -> p3#21
p3: move box by 3 1 -> p3#22
p3: move box by 3 1 -> p3#23
p3: move box by 3 1 -> p3#24
p3: move box by 3 1 -> p3#25
p3: move box by 3 1 -> p3#26
p3: move box by 3 1 -> p3#27
p3: move box by 3 1 -> p3#28
p3: move box by 3 1 -> p3#29
p3: move box by 3 1 -> p3#30
p3: move box by 3 1 -> p3#31
p3: move box by 3 1 -> p3#32
p3: move box by 3 1 -> p3#33
p3: move box by 3 1 -> p3#34
p3: move box by 3 1 -> p3#35
p3: move box by 3 1 -> p3#36
p3: move box by 3 1 -> p3#37
p3: move box by 3 1 -> p3#38
p3: move box by 3 1 -> p3#39
p3: move box by 3 1 -> p3#40
p4: move box by 4 1 -> p4#1
p4: move box by 4 1 -> p4#2
p4: move box by 4 1 -> p4#3
p4: move box by 4 1 -> p4#4
p4: move box by 4 1 -> p4#5
p4: move box by 4 1 -> p4#6
p4: move box by 4 1 -> p4#7
p4: move box by 4 1 -> p4#8
p4: move box by 4 1 -> p4#9
p4: move box by 4 1 -> p4#10
p4: move box by 4 1 -> p4#11
p4: move box by 4 1 -> p4#12
p4: move box by 4 1 -> p4#13
p4: move box by 4 1 -> p4#14
p4: move box by 4 1 -> p4#15
p4: move box by 4 1 -> p4#16
p4: move box by 4 1 -> p4#17
p4: move box by 4 1 -> p4#18
p4: move box by 4 1 -> p4#19
p4: move box by 4 1 -> p4#20
p4: move box by 4 1 -> p4#21
p4: move box by 4 1 -> p4#22
p4: move box by 4 1 -> p4#23
p4: move box by 4 1 -> p4#24
p4: move box by 4 1 -> p4#25
p4: move box by 4 1 -> p4#26
p4: move box by 4 1 -> p4#27
p4: move box by 4 1 -> p4#28
p4: move box by 4 1 -> p4#29
p4: move box by 4 1 -> p4#30
p4: move box by 4 1 -> p4#31
p4: move box by 4 1 -> p4#32
p4: move box by 4 1 -> p4#33
p4: move box by 4 1 -> p4#34
p4: move box by 4 1 -> p4#35
p4: move box by 4 1 -> p4#36
p4: move box by 4 1 -> p4#37
p4: move box by 4 1 -> p4#38
p4: move box by 4 1 -> p4#39
p4: move box by 4 1 -> p4#40
settle
heal
p4: undo 2 -> undid p4#40 p4#39
settle

p1's board (can undo p1#41, can redo nothing)
  shape  position        color       group
  box    120,40 (p3#40)  red (p1#1)  - (p1#1)

p2's board (can undo p2#40, can redo nothing)
  shape  position        color       group
  box    120,40 (p3#40)  red (p1#1)  - (p1#1)

p3's board (can undo p3#40, can redo nothing)
  shape  position        color       group
  box    120,40 (p3#40)  red (p1#1)  - (p1#1)

p4's board (can undo p4#38, can redo p4#39 p4#40)
  shape  position        color       group
  box    120,40 (p3#40)  red (p1#1)  - (p1#1)

p5's board (can undo nothing, can redo nothing)
  shape  position        color       group
  box    120,40 (p3#40)  red (p1#1)  - (p1#1)

p6's board (can undo nothing, can redo nothing)
  shape  position        color       group
  box    120,40 (p3#40)  red (p1#1)  - (p1#1)

p7's board (can undo nothing, can redo nothing)
  shape  position        color       group
  box    120,40 (p3#40)  red (p1#1)  - (p1#1)

p8's board (can undo nothing, can redo nothing)
  shape  position        color       group
  box    120,40 (p3#40)  red (p1#1)  - (p1#1)

p9's board (can undo nothing, can redo nothing)
  shape  position        color       group
  box    120,40 (p3#40)  red (p1#1)  - (p1#1)

p10's board (can undo nothing, can redo nothing)
  shape  position        color       group
  box    120,40 (p3#40)  red (p1#1)  - (p1#1)

p11's board (can undo nothing, can redo nothing)
  shape  position        color       group
  box    120,40 (p3#40)  red (p1#1)  - (p1#1)

p12's board (can undo nothing, can redo nothing)
  shape  position        color       group
  box    120,40 (p3#40)  red (p1#1)  - (p1#1)

The boards agree.

6 ticks, 8,634 messages sent, 1,336 lost, 0 repeated
