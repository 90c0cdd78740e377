ann: add box at 0 0 red -> ann#1
settle
split ann bo
split bo cy
ann: color box green -> ann#2
bo: move box by 1 1 -> bo#1
di: delete box -> di#1
settle

ann's board (can undo ann#2, can redo nothing)
  shape  position     color          group
  box    0,0 (ann#1)  green (ann#2)  - (ann#1)

bo's board (can undo bo#1, can redo nothing)
  shape  position    color        group
  box    1,1 (bo#1)  red (ann#1)  - (ann#1)

cy's board (can undo nothing, can redo nothing)
  shape  position    color        group
  box    1,1 (bo#1)  red (ann#1)  - (ann#1)

di's board (can undo di#1, can redo nothing)
  no shapes
  box was deleted by di#1

The boards differ.

heal
settle

ann's board (can undo ann#2, can redo nothing)
  no shapes
  box was deleted by di#1

bo's board (can undo bo#1, can redo nothing)
  no shapes
  box was deleted by di#1

cy's board (can undo nothing, can redo nothing)
  no shapes
  box was deleted by di#1

di's board (can undo di#1, can redo nothing)
  no shapes
  box was deleted by di#1

The boards agree.

di: undo -> undid di#1
settle

ann's board (can undo ann#2, can redo nothing)
  shape  position    color          group
  box    1,1 (bo#1)  green (ann#2)  - (ann#1)

bo's board (can undo bo#1, can redo nothing)
  shape  position    color          group
  box    1,1 (bo#1)  green (ann#2)  - (ann#1)

cy's board (can undo nothing, can redo nothing)
  shape  position    color          group
  box    1,1 (bo#1)  green (ann#2)  - (ann#1)

di's board (can undo nothing, can redo di#1)
  shape  position    color          group
  box    1,1 (bo#1)  green (ann#2)  - (ann#1)

The boards agree.

5 ticks, 70 messages sent, 15 lost, 0 repeated
