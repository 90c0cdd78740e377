# Undo on a shared whiteboard

Several people edit one whiteboard, each through their own node, and each with a private undo and
redo history. This command simulates the nodes, on a network that loses, repeats and reorders
messages and on machines that crash. It prints each board, and names the gesture responsible for
every property.

    stet build                                  # writes tmp/main
    tmp/main run examples/later-work.txt
    tmp/main invent --seed 7 --people 3 --steps 40 | tmp/main run

In that example Ann colors a box and a dot green in one gesture, Bo colors the box blue, and Ann
presses undo. Both boards end up like this. `bo#1` is Bo's first gesture.

    shape  position     color        group
    box    0,0 (ann#1)  blue (bo#1)  - (ann#1)
    dot    5,5 (ann#2)  red (ann#2)  - (ann#2)

## Scripts
A script begins with `people ann bo ...`, and `//` starts a comment. A TARGET is a shape's name, or
`@GROUP` for the shapes in that group. The boards are printed at each `show`, and at the end.

| Line | What it does |
|-|-|
| `ann: add SHAPE at X Y COLOR` | Creates a shape |
| `ann: move TARGET... by X Y` | Moves shapes |
| `ann: color TARGET... COLOR` | Recolors them. A color is any word |
| `ann: group TARGET... as @GROUP`, `ann: ungroup TARGET...` | Puts them in a group, or in none |
| `ann: delete TARGET...` | Deletes them |
| `ann: undo`, `ann: redo` | Withdraws Ann's latest standing gesture, or restores what her last undo took, if she has made none since |
| `ann: undo 3` | Withdraws her three latest standing gestures, or none if fewer stand. One `redo` restores all three |
| `ann: undo ann#3`, `ann: redo ann#3` | Withdraws or restores just that gesture of hers, however old it is |
| `ann: history`, `ann: history SHAPE` | Lists Ann's gestures, or those that touched the shape, and how much of each shows |
| `wait TICKS` | Lets time pass. Messages only move during this and `settle`. A script may wait 2^56 ticks in all |
| `settle` | Waits until running nodes that can reach each other are in step |
| `network loss 30 repeat 10 delay 4` | Loses 30% of messages (99 at most), repeats 10%, and takes 1 to 4 ticks. What's left out is perfect |
| `seed N` | Seeds the network's choices. A script always gives the same output |
| `split ann ...`, `heal` | Cuts these people off from the rest, or ends all splits |
| `crash ann`, `restart ann` | Stops a node, which loses all but its journal, or starts it again |
| `show` | Prints every board |

A line that can't be carried out, such as moving a shape that hasn't arrived yet, is reported as
refused, and the script goes on. The exit code is 1 for a mistake in the script, 2 for a wrong
option or a file that can't be read, and 3 if the output couldn't all be written.

## History
    ann: history
      ann#1 add box at 0 0 red -> shows 1 of 3, covered by ann#3 bo#1
      ann#2 add dot at 5 5 red -> undone, but shows 2 of 3
      ann#3 move box dot by 1 1 -> shows 2 of 2
      ann#4 delete box -> undone

An add makes three changes, and any other gesture makes one for each shape that it touched. A change
shows if Ann's board names the gesture for that property, or for that deletion. `covered by` lists
what her board names in place of the rest, earliest first. For a deleted shape that's its deletion,
and for a delete whose shape is on the board, it's the latest gesture in the shape's row.

## How it works
A gesture is a bundle of property changes with a Lamport time. Undo doesn't write old values back.
It marks the bundle as withdrawn, redo clears the mark, and each property shows the latest bundle
that still stands (src/canvas.stet, src/replica.stet). The add that a shape's latest work was done
on keeps its place even when it's withdrawn. An undo with a count takes an action for each gesture,
and marks them as a batch, which a plain redo restores together (src/batches.stet). A node journals
each action before sending it, holds back any that arrives ahead of its causes, and repairs losses
by gossip (src/node.stet, src/journal.stet). A history is worked out from the journal and the board
when it's asked for (src/timeline.stet). NOTES.md says what "later" means, and how creating and
deleting shapes are undone.

History is never compacted, and a restart replays the whole journal. So an invented session of
20,000 steps takes about a second, and one of 100,000 about a minute. It takes as long to make and
undo 50,000 moves of one shape, or to merge 100,000 from each of two people. Naming a group looks at
every shape, and a `wait` takes time for each round of gossip in it. Once a name has been added
again and edited, each edit of it looks through its latest undone changes, to find the add that it's
made on. So recoloring such a shape and undoing that, 10,000 times over, takes nearly a second.

`history` takes time for each change that the person has made, and for each name that it prints.
That's about 0.01 s for 20,000 gestures on a few shapes each, and half a second if each is on a
group of 1,000. It passes a second at about 150 MB of output, as when each of those shapes is then
covered by a gesture of its own. An undo or a redo by name looks through the person's stacks, so
13,000 of them add about 0.04 s to a session, and as much to each restart after them.

An undo with a count costs what that many single undos do, and so does its redo. Making 20,000
gestures, undoing them at once and redoing them takes 0.1 s among three people. Undoing and redoing
10,000 a hundred times over journals two million actions, which takes 300 MB on one node.

## What's proved, and what's tested
These are proved of each person's replica (src/canvas.stet, src/replica.stet, src/edits.stet,
src/batches.stet, src/timeline.stet):
- An undo or a redo, by name or not, made here or elsewhere, leaves visible whatever anyone's later
  standing gesture showed, and leaves deleted whatever one deleted. If a later gesture changed a
  shape that's on the board, the undo or redo alters only the properties that its own gesture set.
- Undoing or redoing the add that a shape's latest standing work was done on changes none of that
  shape's values, nor the gestures named for them.
- Undo and redo only take the person's own gestures. By name, they take just that gesture, if it
  stands or is undone as they need. A plain redo takes all that's left of the most recent undo that
  has any left, since the person's last gesture. A running node refuses none of these while it has
  one to take. Other people's actions never change which gestures that person has made or undone,
  or what an undo or a redo would take.
- An undo with a count, which for a plain undo is 1, withdraws just that many of the person's latest
  standing gestures, latest first and each whole. If fewer stand or the node is down, it changes
  nothing. A standing change that showed still shows, and a deleted shape stays deleted, if that
  change or deletion is later than all that the undo took on that shape.
- An action, whether it's made here, received or replayed, adds, withdraws or restores all of its
  own gesture, and leaves every other gesture as it was.
- An edit sets the values that were asked for, on just the shape that it adds, or those that its
  targets cover. It's refused just when the name is in use, a target is missing or a position
  wouldn't fit.
- A new gesture carries the changes that it was given, and is later than all that its author had
  received.
- Any undo, with a count, a name or neither, followed by a plain redo, restores the same shapes,
  values and responsible gestures, and what an undo or a redo would take next.
- Gestures that are later than all the rest, and are all withdrawn, leave no trace on the board.
- A shape is on the board just when its latest standing gesture didn't delete it, and never when
  none stands. Each of its properties comes from the add that its latest standing work was done on,
  undone or not, unless a later change to it stands. Then it has the latest of those.
- While a shape shows any value that an add gave it, a new edit of it is made on that add.
- A history has each of the person's gestures in the journal, or just those that touched the shape,
  in order and with their words. It says which are undone, and counts just the changes that the
  board names them for. For one that stands, it lists just what the board names in place of the
  rest, once each and earliest first.

These are proved of the whole cluster, whatever is lost, repeated, reordered or restarted
(src/journal.stet, src/cluster.stet, with the lemmas in src/replay.stet and src/history.stet):
- A node applies only actions that their authors really took, each whole, at most once, and after
  all that its author had applied.
- Two nodes that have applied as many of each person's actions have the same board, in whatever
  order those came. When `settle` ends, running nodes that can reach each other have all of each
  other's actions, and the same board.
- A node's board and undo and redo stacks are just what its journal gives. A crash, a restart and
  the passing of time take nothing from a journal, so a node comes back with the board, stacks and
  journal that it had. Its history is worked out from those alone.
- A `wait` lasts as long as it says, and time never jumps past a message that's on its way.
- A split parts the people that it names from all the others, and `heal` joins everyone again.
- Every shape on a board has a position, a color and a group, so printing or moving it finds them.

The proofs are about calls that return, and don't rule out every panic. That a node's own actions
come back from its journal in a possible order is also checked on every restart. They stop at the
simulation's edge: a journal is never damaged, and no message is forged.

The rest is only tested: that messages do get through, so that `settle` ends; that none crosses a
split; that gestures undone before anyone saw them never show after later work; which add an edit is
made on when none of an add's values still shows; that a history prints the same after an undo and a
redo; that each gesture of an undo with a count has a message of its own; which reason a refused
name or count is given; reading scripts, and passing their commands on; and the printing. Most of
that is tested by comparing random sessions with a plain model, on all that `show` prints, after
every command and every tick of a `wait`, and on what `history` prints.
