# Undo on a shared whiteboard

Several people edit one whiteboard, each through their own node, and each with a private undo and
redo history. This command simulates the nodes, on a network that loses, repeats and reorders
messages and on machines that crash. It prints each board, and names the gesture responsible for
every property.

    stet build                                  # writes tmp/main
    tmp/main run examples/later-work.txt
    tmp/main invent --seed 7 --people 3 --steps 40 | tmp/main run

In that example Ann colors a box and a dot green in one gesture, Bo colors the box blue, and Ann
presses undo. Both boards end up like this. `bo#1` is Bo's first gesture.

    shape  position     color        group
    box    0,0 (ann#1)  blue (bo#1)  - (ann#1)
    dot    5,5 (ann#2)  red (ann#2)  - (ann#2)

## Scripts
A script begins with `people ann bo ...`, and `//` starts a comment, even in the middle of a word. A
TARGET is a shape's name, or `@GROUP` for the shapes that the person's board shows in that group.
The boards are printed at each `show`, and at the end.

| Line | What it does |
|-|-|
| `ann: add SHAPE at X Y COLOR` | Adds a shape |
| `ann: move TARGET... by X Y` | Moves shapes |
| `ann: color TARGET... COLOR` | Recolors them. A color is any word |
| `ann: group TARGET... as @GROUP`, `ann: ungroup TARGET...` | Puts them in a group, or in none |
| `ann: delete TARGET...` | Deletes them |
| `ann: undo`, `ann: redo` | Withdraws Ann's latest standing gesture, or restores what her last undo took, if she has made none since |
| `ann: undo 3` | Withdraws her three latest standing gestures, or none if fewer stand. One `redo` restores all that's left of them, and the board's heading names them all |
| `ann: undo ann#3`, `ann: redo ann#3` | Withdraws or restores just that gesture of hers, however old it is |
| `ann: history`, `ann: history SHAPE` | Lists Ann's gestures, or those that touched the shape, and how much of each shows |
| `wait TICKS` | Lets time pass. Messages only move during this and `settle`. A script may wait 2^56 ticks in all |
| `settle` | Waits until running nodes that can reach each other are in step |
| `network loss 30 repeat 10 delay 4` | Loses 30% of messages (99 at most), repeats 10%, and takes 1 to 4 ticks. What's left out is perfect |
| `seed N` | Seeds the network's choices. A script always gives the same output |
| `split ann ...`, `heal` | Cuts these people off from the rest, or ends all splits |
| `crash ann`, `restart ann` | Stops a node, which loses all but its journal, or starts it again |
| `show` | Prints every board |

A line that can't be carried out, such as moving a shape that hasn't arrived yet, is reported as
refused, and the script goes on. The exit code is 1 for a mistake in the script, 2 for a wrong
option or a file that can't be read, and 3 if the output couldn't all be written.

## History
    ann: history
      ann#1 add box at 0 0 red -> shows 1 of 3, covered by ann#3 bo#1
      ann#2 add dot at 5 5 red -> undone, but shows 2 of 3
      ann#3 move box dot by 1 1 -> shows 2 of 2
      ann#4 delete box -> undone

An add makes three changes, and any other gesture makes one for each shape that it touched. A change
shows if Ann's board names the gesture for that property, or for that deletion. `covered by` lists
what her board names in place of the rest, earliest first, whoever made them. For a deleted shape
that's its deletion, and for a delete whose shape is on the board, it's the latest gesture in the
shape's row.

## Invented scripts
`invent` prints a random script, in which people work on six shapes over a bad network, with undos,
splits and crashes. It ends by mending every fault and settling. `--people` says how many take part,
`--steps` says how long it is, and the same `--seed` always gives the same script.

`invent` tries each line by the same rules as `run`, and leaves out those that would be refused.
There is one difference. More than eight people are a *crowd*, whose nodes `run` makes ration their
messages, so what was lost may take more ticks to arrive. `invent` doesn't ration. So `run` can
refuse many lines of a crowd's script: with `--people 60 --steps 2000`, it refuses 205.

## How it works
A gesture is a bundle of property changes with a Lamport time. Undo doesn't write old values back.
It marks the bundle as withdrawn, redo clears the mark, and each property shows the latest bundle
that still stands (src/canvas.stet, src/replica.stet). The add that a shape's latest work was done
on keeps its place even when it's withdrawn. An undo with a count takes an action for each gesture,
and marks them as a batch, which a plain redo restores together (src/batches.stet). A node journals
each action before sending it, holds back any that arrives ahead of its causes, and repairs losses
by gossip (src/node.stet, src/journal.stet). A history is worked out from the journal and the board
when it's asked for (src/history.stet). NOTES.md says what "later" means, and how adding and
deleting shapes are undone.

Each property keeps its gestures in order, and undone ones are set aside when new work comes, so
that no search has to pass over them (src/ledger.stet, src/register.stet). A node keeps each group's
members, and brings them up to date when a group is named (src/groups.stet). With more than eight
people, a node that has sent 1,024 actions in a round of gossip answers only one more peer in it.

## What it costs
20,000 steps on a group of 100 shapes take about a second, whether they're moves, tries that are
undone, or two people's moves that have to be merged. Moving a group of two 10,000 times, among
10,000 shapes, takes 0.05 s. Until the next gesture arrives, each `show` still passes over all that
was just undone, which takes 0.02 s after `undo 10000` on that group of 100.

Every node holds every gesture. 200 people who each make 100 take 2 s and 0.85 GB to settle, and
1,000 who each add a shape take 6 s and 0.8 GB. If those 1,000 then move their shapes and settle,
three times over, they need 1.2 GB.

History is never compacted, and a restart replays the whole journal, so hundreds of restarts may be
slow. That's why an invented session of 20,000 steps takes over a second, and one of 100,000 about a
minute. Each round of gossip takes time, so a very long `wait` may be slow too, and so may a
`settle` after a huge delay is lowered.

`history` takes time for each change that the person has made, and for each name that it prints.
That's about 0.01 s for 20,000 gestures on a few shapes each. It may take over a second once the
person's gestures have made ten million changes, or at about 150 MB of output. An undo or a redo by
name looks through the person's stacks, so 13,000 of them add about 0.04 s to a session, and as much
to each restart after them.

An undo with a count costs what that many single undos do, and so does its redo. Making 20,000
gestures, undoing them at once and redoing them takes 0.1 s among three people. Undoing and redoing
10,000 a hundred times over journals two million actions, which takes 300 MB on one node.

## What's proved, and what's tested
A gesture *stands* if it isn't undone, and "later" is the order that NOTES.md gives, not the wall
clock. A name can be added more than once, so each edit records which add it was made on. A shape's
*base* is the add that its latest standing work was done on.

Proved of undo and redo (src/canvas.stet, src/replica.stet, src/batches.stet):
- Undoing or redoing a gesture never hides what a later standing gesture shows, or brings back what
  one deleted, on anyone's board. On a shape that's on the board and has later standing work, it
  alters only the properties that it set itself.
- An undo with a count withdraws just that many of my latest standing gestures, latest first. If
  fewer stand or my node is down, it changes nothing. A plain undo has a count of 1.
- That undo spares a standing change or deletion that's later than all that it took on that shape.
  A change that came between those gestures follows the rule for bases below, and can be hidden.
- An undo or a redo by name takes just that gesture. A plain redo takes all that's left of my most
  recent undo that has any left, unless I've made a gesture since. A running node refuses none of
  these while it has one to take.
- I can undo and redo only my own gestures. What others do never changes which I've made or undone,
  or what my undo or redo would take.
- Any undo followed by a plain redo gives me the same shapes, values and responsible gestures, and
  the same next undo and redo.
- Undoing or redoing a shape's base, under later work, changes none of the shape's values, nor the
  gestures named for them.
- Gestures that are later than all the rest, and are all undone, leave no trace on the board.

Proved of edits, boards and histories (src/edits.stet, src/groups.stet, src/canvas.stet,
src/ledger.stet, src/history.stet):
- An edit sets the values that were asked for, on just the shapes that were asked for. It's refused
  just when the name is in use, a target is missing or a position wouldn't fit.
- `@g` means just the shapes that my board shows in that group, whatever was undone, redone or
  merged.
- A new gesture carries those changes, and is later than all that its author had received.
- A gesture arrives, is undone and is redone as a whole, and leaves every other gesture as it was.
- A shape is on the board just when some gesture on it stands, and the latest of those isn't a
  delete. It then has a position, a color and a group.
- Each property shows the latest standing change to it, if that's later than the shape's base.
  Otherwise it shows the base's own value, even if the base is undone.
- A new edit is made on the later of the shape's base and the latest standing add of its name. So
  while a shape shows any value that an add gave it, the edit is made on that add.
- A history lists all my gestures, or just those that touched the shape, in order and with their
  words. It says which are undone, and counts just the changes that my board names them for. For one
  that stands, it lists just what the board names in place of the rest, once each and earliest
  first.

Proved of the whole cluster, however many people there are and whatever is lost, repeated, reordered
or restarted (src/journal.stet, src/cluster.stet, src/network.stet, with the lemmas in
src/replay.stet and src/all_events.stet). An *action* is the making, undoing or redoing of one gesture.
- A node applies only actions that their authors really took, each at most once, and after all that
  its author had applied.
- Two nodes that have applied as many of each person's actions have the same board, in whatever
  order those came.
- If `settle` ends, running nodes that can reach each other have all of each other's actions, and
  the same board.
- A journal never loses an action. After a crash, a node comes back with the same board and journal,
  and the same next undo and redo. Its history is worked out from those alone.
- A `wait` lasts as long as it says, and time never jumps past a message that's on its way.
- A split marks the people that it names as cut off from all the others, and `heal` clears that.

The proofs don't say how long a command takes, and don't rule out every panic. They assume that no
journal is damaged and no message is forged. Each restart also checks, as it runs, that the node's
own actions come back from its journal in a possible order. And each gesture is checked, as it's
applied, to be new to the node and to set no property twice.

The rest is only tested:
- Reading a script, handing each command to the proved code, and all of the printing.
- That messages do get through, so that `settle` ends, and that none crosses a split.
- That each gesture of an undo with a count travels in a message of its own.
- Which reason is given for a refusal.
- That a history prints the same after an undo and a redo.
- That gestures undone before anyone saw them never show after later work.
- How long the sessions above take, and how many messages a crowd sends. Memory is measured by hand.

Most of that is tested by comparing random sessions with a plain model, on all that `show` prints,
after every command and every tick of a `wait`, and on what `history` prints.
