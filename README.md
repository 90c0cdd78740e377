# Undo on a shared whiteboard

This program shows what undo can mean when several people edit one whiteboard. Each person has a
*node*, which holds their own copy of the board. Each thing that they do, such as moving three
shapes, is one *gesture*. An undo takes back a gesture of their own, and keeps all later work.

You write a script of what the people do. The program simulates their nodes, on a network that can
lose, repeat and reorder messages, and on machines that can crash. It prints each person's board,
and names the gesture that's responsible for every property.

## Running it
Build the program, and give it a script. With no file, `run` reads standard input.

    stet build
    tmp/main run examples/first-undo.txt

This is that script. `settle` waits until the nodes have heard all of each other's news.

    // Ann colors two shapes in one gesture. She undoes it after Bo has recolored one of them.
    people ann bo
    ann: add box at 0 0 red
    ann: add dot at 5 5 red
    ann: color box dot green
    settle
    bo: color box blue
    ann: undo
    settle

The program repeats each line with what came of it, and then prints the boards.

    ann: add box at 0 0 red -> ann#1
    ann: add dot at 5 5 red -> ann#2
    ann: color box dot green -> ann#3
    settle
    bo: color box blue -> bo#1
    ann: undo -> undid ann#3
    settle

    ann's board (can undo ann#2, can redo ann#3)
      shape  position     color        group
      box    0,0 (ann#1)  blue (bo#1)  - (ann#1)
      dot    5,5 (ann#2)  red (ann#2)  - (ann#2)

    bo's board (can undo bo#1, can redo nothing)
      shape  position     color        group
      box    0,0 (ann#1)  blue (bo#1)  - (ann#1)
      dot    5,5 (ann#2)  red (ann#2)  - (ann#2)

    The boards agree.

    2 ticks, 10 messages sent, 0 lost, 0 repeated

`ann#3` is the name of Ann's third gesture. Undoing it has made the dot red again, and the box has
kept Bo's later blue. A `-` means that the shape is in no group, and a *tick* is the simulation's
unit of time. There are more scripts in examples/, each beside what it prints.

## Scripts
A script begins with `people ann bo ...`, and `//` starts a comment, even in the middle of a word. A
TARGET is a shape's name, or `@GROUP` for the shapes that the person's board shows in that group.
The boards are printed at each `show`, and at the end. A gesture *stands* if it isn't undone.

| Line | What it does |
|-|-|
| `ann: add SHAPE at X Y COLOR` | Adds a shape |
| `ann: move TARGET... by X Y` | Moves shapes |
| `ann: color TARGET... COLOR` | Recolors them. A color is any word |
| `ann: group TARGET... as @GROUP`, `ann: ungroup TARGET...` | Puts them in a group, or in none |
| `ann: delete TARGET...` | Deletes them |
| `ann: undo`, `ann: redo` | Withdraws Ann's latest standing gesture, or restores what her last undo took, if she has made none since |
| `ann: undo 3` | Withdraws her three latest standing gestures, or none if fewer stand. One `redo` restores all that's left of them, and the board's heading names them all |
| `ann: undo ann#3`, `ann: redo ann#3` | Withdraws or restores just that gesture of hers, however old it is |
| `ann: history`, `ann: history SHAPE` | Lists Ann's gestures, or those that touched the shape, and how much of each shows |
| `wait TICKS` | Lets time pass. Messages only move during this and `settle`. A script may wait 2^56 ticks in all |
| `settle` | Waits until running nodes that can reach each other are in step |
| `network loss 30 repeat 10 delay 4` | Loses 30% of messages (99 at most), repeats 10%, and takes 1 to 4 ticks. What's left out is perfect |
| `seed N` | Seeds the network's choices. A script always gives the same output |
| `split ann ...`, `heal` | Cuts these people off from the rest, or ends all splits |
| `crash ann`, `restart ann` | Stops a node, which loses all but its journal, or starts it again |
| `show` | Prints every board |

A line that can't be carried out, such as moving a shape that hasn't arrived yet, is reported as
refused, and the script goes on. The exit code is 1 for a mistake in the script, 2 for a wrong
option or a file that can't be read, and 3 if the output couldn't all be written.

## History
`history` lists a person's gestures, and says how much of each their board still shows.

    ann: history
      ann#1 add box at 0 0 red -> shows 1 of 3, covered by ann#3 bo#1
      ann#2 add dot at 5 5 red -> undone, but shows 2 of 3
      ann#3 move box dot by 1 1 -> shows 2 of 2
      ann#4 delete box -> undone

An add makes three changes, and any other gesture makes one for each shape that it touched. A change
shows if Ann's board names the gesture for that property, or for that deletion. `covered by` lists
what her board names in place of the rest, earliest first, whoever made them. For a deleted shape
that's its deletion, and for a delete whose shape is on the board, it's the latest gesture in the
shape's row.

## Invented scripts
`invent` prints a random script, in which people work on six shapes over a bad network, with undos,
splits and crashes. It ends by mending every fault and settling. `--people` says how many take part,
`--steps` says how long it is, and the same `--seed` always gives the same script.

    tmp/main invent --seed 7 --people 3 --steps 40 | tmp/main run

`invent` tries each line by the same rules as `run`, and leaves out those that would be refused.
There is one difference. More than eight people are a *crowd*. In `run`, a crowd's nodes ration
their messages, so what was lost may take more ticks to arrive. `invent` doesn't ration. So `run`
can refuse many lines of a crowd's script: with `--people 60 --steps 2000`, it refuses 205.

## What it costs
The program is made for sessions of about 20,000 steps. Every node holds every gesture for the whole
run, so memory grows with the number of people, and with the number of changes that they make.

| Session | Time | Memory |
|-|-|-|
| Two people move a group of 100 shapes 20,000 times | 1 s | 0.4 GB |
| 200 people make 100 gestures each | 2 s | 0.9 GB |
| 1,000 people add a shape each | 4 s | 0.8 GB |

An undo with a count costs what that many single undos do, and so does its redo. A few things may be
slow:
- A restart replays all that its node has ever applied, so hundreds of restarts add up. That's why
  an invented session of 100,000 steps takes about 40 seconds.
- Nodes keep talking while time passes. So a very long `wait` is slow, and so is a `settle` after a
  huge delay is lowered.
- A `history` may take over a second if it prints more than 100 MB, or if the person's gestures have
  made ten million changes.

## How it works
A gesture is a bundle of changes to properties, and all nodes put gestures in the same order. Undo
doesn't write old values back. It marks the gesture as withdrawn, redo clears the mark, and each
property shows the latest gesture that still stands. The exception is a shape's *base*, which is the
add that its latest standing work was done on. That keeps its place even when it's undone. NOTES.md
gives these rules in full, and says what "later" means, which isn't the wall clock.

An *action* is the making, undoing or redoing of one gesture. A node writes each action in its
*journal*, which survives a crash, before it sends it. It holds back any action that arrives ahead
of its causes. It repairs losses by *gossip*: it tells the others how much it has, and they send
what it lacks. In a crowd, a node that has sent 1,024 actions in a round of gossip answers only one
more peer in that round.

| To read about | See these files in src/ |
|-|-|
| What a board shows | canvas.stet, which searches ledger.stet and register.stet |
| Edits and groups | edits.stet, groups.stet |
| Undo, redo and history | replica.stet, batches.stet, history.stet |
| Nodes and the network | node.stet, journal.stet, rationing.stet, cluster.stet, network.stet |
| Scripts and printing | script.stet, session.stet, boards.stet, invent.stet |
| The longer proofs | later_work.stet, same_board.stet, replay.stet, all_events.stet |

## What's proved
`stet prove` proves the following for every input.

**Undo and redo spare later work.**
- Undoing or redoing a gesture never hides what a later standing gesture shows, or brings back what
  one deleted, on anyone's board.
- On a shape that's on the board and has later standing work, it alters only the properties that it
  set itself. If it's that shape's base, it alters no values, nor the gestures named for them.
- An undo with a count spares a standing change or deletion that's later than all that it took on
  that shape. A change that came between those gestures can be hidden by a base.

**They take the right gestures.**
- I can undo and redo only my own. What others do never changes what my undo or redo would take.
- An undo with a count takes just that many of my latest standing gestures. If fewer stand or my
  node is down, it changes nothing.
- An undo or a redo by name takes just that gesture. A plain redo takes all that's left of my most
  recent undo that has any left, unless I've made a gesture since.
- A running node refuses none of these while it has what they ask for.
- A gesture arrives, is undone and is redone as a whole, and leaves every other gesture as it was.

**They can be taken back.**
- Any undo followed by a plain redo gives me the same shapes, values and responsible gestures, and
  the same next undo and redo.
- Gestures that are later than all the rest, and are all undone, leave no trace on the board.

**Edits do what was asked.**
- An edit sets the values that were asked for, on just the shapes that were asked for. It's refused
  just when the name is in use, a target is missing or a position wouldn't fit.
- `@g` means just the shapes that my board shows in that group.
- A new gesture is later than all that its author had received.
- An edit is made on the later of the shape's base and the latest standing add of its name.

**Boards and histories follow from the gestures.**
- A shape is on the board just when some gesture on it stands, and the latest of those isn't a
  delete. It then has a position, a color and a group.
- Each property shows the latest standing change to it, if that's later than the shape's base.
  Otherwise it shows the base's own value, even if the base is undone.
- A history lists the gestures that were asked for, in order, and says which are undone. Its counts,
  and what it says covers a standing gesture, are just what my board names.

**Nodes agree, whatever is lost, repeated, reordered or restarted.**
- A node applies only actions that their authors really took, each at most once, and after all that
  its author had applied.
- Two nodes that have applied as many of each person's actions have the same board.
- If `settle` ends, running nodes that can reach each other have all of each other's actions, and
  the same board.
- A journal never loses an action. After a crash, a node comes back with the same board and journal,
  and the same next undo and redo.

**The simulation keeps time, and knows who is cut off.**
- A `wait` lasts as long as it says, and time never jumps past a message that's on its way.
- A split marks the people that it names as cut off from all the others, and `heal` clears that.

The proofs don't say how long a command takes, and don't rule out every panic. They assume that no
journal is damaged and no message is forged. Two rules are checked as the program runs. Each restart
checks that the node's own actions come back from its journal in a possible order. Each gesture is
checked, as it's applied, to be new to the node and to set no property twice.

## What's only tested
`stet test --scripts` tests the rest:
- Scripts are read correctly, each command is handed to the proved code, and the right things are
  printed, including the reason for a refusal.
- Messages do get through, so that `settle` ends, and none crosses a split.
- Each gesture of an undo with a count travels in a message of its own.
- A history prints the same after an undo and a redo, and after a crash.
- Gestures that were undone before anyone saw them never show after later work.
- A seed always gives the same invented script.
- Large sessions finish in time, and a crowd keeps to its ration. Memory is only measured by hand.

Most of that is tested by comparing random sessions with a slow, plain model, on all that `show` and
`history` print (src/session.tests, src/model.tests). Other random sessions look for harm without
asking the model (src/harms.tests), and the scripts in test/ run the built program at full size.
