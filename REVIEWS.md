# Reviews

## 2027-01-07, of 7236486
Two bugs, both of speed. No wrong board, lost action or panic was found.

### What was tried
- 10,000 random sessions of 1 to 4 people against a separate model written from NOTES.md and
  README.md, comparing every board after every command. They had counts, names, plain redos,
  histories, groups, names added again, splits, crashes and bad networks. Two differed, both on the
  rule that NOTES.md leaves open (question 1).
- Counts and positions at their limits, people called `1`, `1#1` and `show`, shapes called `by` and
  `as`, emoji and Persian names, a byte-order mark, CRLF, empty input, a folder, and the program
  piped into itself.
- The build from before `undo COUNT`: five invented scripts and their output are the same, and times
  are the same within noise. Bug 1 is as slow there.
- About twenty kinds of large session, most of them of 20,000 steps.

### Bugs
Both scripts are of the size that NOTES.md says to serve. They begin with 100 shapes in a group:

    start() {
      echo 'people ann bo'
      seq -f 'ann: add s%g at 0 0 red' 100
      echo "ann: group $(seq -f 's%g' -s ' ' 100) as @g"
    }

**1. Moving a group and undoing it, 10,000 times, takes two minutes.**

    { start; yes $'ann: move @g by 1 0\nann: undo' | head -20000; echo settle; } | tmp/main run

It should take a second or two. 20,000 moves of that group with no undo take 1.2 s, and the same
script with `color @g blue` for the move takes 0.6 s. It took 124 s. README.md warns of a minute
only at 50,000 moves and undos. The last ticket's own case has it too: a dozen moves and `undo 12`,
1,500 times over, took 39 s with 100 shapes, and 180 s with 500.

**2. Merging two people's moves of one group takes about a minute.**

    { start; echo settle; yes $'ann: move @g by 1 0\nbo: move @g by 0 1' | head -20000
      echo settle; } | tmp/main run

It should take a few seconds, since the same 20,000 moves by Ann alone take 1.2 s. It took 49 to
60 s, and as long with a `split` and a `heal`. README.md gives a minute for ten times as many.

### For the owner to decide
These are gaps that README.md or a claim names. Each was tried, and could hurt a user.

**1. Which add is an edit made on, when none of an add's values still shows?** Today it's the one
that the shape's latest work was done on, even if a later add stands. NOTES.md doesn't say. So
undoing an add can still give a shape the values of an older one:

    people ann bo
    bo: add box at 0 0 red
    bo: move box by 1 1
    bo: color box blue
    bo: ungroup box
    ann: add dot at 0 0 tan
    ann: add box at 50 50 green
    ann: move box by 1 1
    settle
    ann: move box by 1 1   // 52,52, but it counts as work on Bo's add
    bo: undo bo#3
    settle                 // green (ann#2)
    ann: undo ann#2        // red (bo#1)

If Ann's second move counted as work on her own add, rule 9 would keep the box green.

**2. May an undo with a count hide a change that came between the gestures that it takes?** The
ticket says that it never hides anyone else's later change. What's proved is for a change that's
later than all that it took on that shape. Here Bo's blue is later than ann#1 but not than ann#4,
and it gives way to an undone add. That follows rule 5.

    people ann bo
    ann: add box at 0 0 red
    settle
    bo: color box blue
    settle
    ann: delete box
    ann: add box at 9 9 green
    settle
    bo: move box by 1 1
    ann: undo 2
    ann: move box by 2 2
    ann: move box by 2 2
    settle                 // blue (bo#1)
    ann: undo 3            // takes ann#5 ann#4 ann#1, and leaves green (ann#3, undone)

**3. Should a long `wait` or `settle` be quick when there's nothing new to send?** With two people,
`wait 1000000000` takes 80 s, so the 2^56 ticks that README.md allows would never end. `settle` can
be as slow, which README.md doesn't say. This took 228 s:

    people ann bo
    network delay 4294967295
    ann: add s0 at 0 0 red
    wait 1
    network delay 1
    settle

**4. Is naming a group on a crowded board fast enough?** With 10,000 shapes, 10,000 moves of a group
of two take 18 s. Naming the two shapes instead takes 0.05 s.

## 2027-01-07, of ec856a0
The same code, looking where the review above didn't. Two more bugs, one of memory and one of speed.
No wrong board, lost action or panic was found.

### What was tried
- 5,000 random sessions of 2 to 6 people, checked against the rules themselves, with no model. An
  undo, a crash and a redo restore the board and the history. Gestures that were undone unseen never
  show. A history's counts match the board, and asking for one changes nothing. An edit changes only
  the property that it names. Nothing crosses a split, even in flight. All of those held.
- 1,000 invented scripts of 1 to 9 people, each run twice, and all 21 cases in git's history.
- 30 to 1,000 people, 99% loss under 20,000 steps, the longest delay with the longest wait, and the
  rates of loss and repeats. Frequent restarts, and histories of groups of up to 2,000 shapes.
- Links, pipes, closed input and output, the same script twice, options out of range, addresses as
  colors, Unicode spaces, combining marks, and a name of 100,000 letters.
- Bug 1 above isn't only of moves. With `delete @g` or `ungroup @g` for the move, it takes 74 to 83 s.

### Bugs
**1. A few hundred people on a perfect network need over 15 GB to settle.**

    crowd() {  # $1 people each add a shape, and move it $2 times
      echo "people $(seq -f 'p%g' -s ' ' $1)"
      for i in $(seq $1); do
        echo "p$i: add s$i at 0 0 red"; yes "p$i: move s$i by 1 0" | head -$2
      done
      echo settle
    }
    crowd 200 99 | tmp/main run

| Script | Steps | Memory | With `wait 1` as its first step |
|-|-|-|-|
| `crowd 200 99` | 20,000 | 9 GB | 0.9 GB |
| `crowd 300 65` | 19,800 | stopped at 15 GB, with nothing printed | 1.2 GB |
| `crowd 1000 0` | 1,000 | stopped at 15 GB, with nothing printed | 0.9 GB |

Each should take about 1 GB, as it does after a `wait 1` that changes no board. They're within the
size that NOTES.md says to serve, and neither it nor README.md limits the people. `invent` offers
65,535. With 100 people, 20,000 steps take 1.5 GB.

**2. After many undone gestures on a large group, one history adds over two seconds.**

    { echo 'people ann'
      seq -f 'ann: add s%g at 0 0 red' 2000
      echo "ann: group $(seq -f 's%g' -s ' ' 2000) as @g"
      seq -f 'ann: undo ann#%g' 2000
      yes 'ann: move @g by 1 0' | head -15000
      echo 'ann: undo 15000'
      yes 'ann: history' | head -10; } | tmp/main run   # needs 7 GB

NOTES.md allows a history one second in a session of this size, unless it prints over 100 MB. Each
of these prints 0.7 MB and adds 2 to 2.5 s: the script takes 45 to 49 s with them, and 24 s without.
It's about 2 s each even if the adds aren't undone. With 1,000 shapes and 17,000 moves it's 1.0 to
1.7 s, where README.md gives half a second. With 100 shapes it's well within the second.

### For the owner to decide
README.md names both of these.

**1. Is replaying the whole journal at each restart fast enough for groups?** Take `start` from the
review above with Ann alone, and then 400 times over, 48 of `ann: move @g by 1 0`, a crash and a
restart. That's about 20,000 steps, of which 2% are crashes. It takes 80 s, and 1.4 s without the
crashes and restarts.

**2. Should `//` start a comment in the middle of a word?** It does, and what's left of the line may
still be a gesture. `ann: color a url(http://x/1.png)` colors it `url(http:`, although "a color is
any word". `ann: delete a//b b` deletes `a` and keeps `b`. Only the echoed line shows the cut.
