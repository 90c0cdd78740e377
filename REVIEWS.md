# Reviews

## 2027-01-07, of 7236486
Two bugs, both of speed. No wrong board, lost action or panic was found.

### What was tried
- 10,000 random sessions of 1 to 4 people against a separate model written from NOTES.md and
  README.md, comparing every board after every command. They had counts, names, plain redos,
  histories, groups, names added again, splits, crashes and bad networks. Two differed, both on the
  rule that NOTES.md leaves open (question 1).
- Counts and positions at their limits, people called `1`, `1#1` and `show`, shapes called `by` and
  `as`, emoji and Persian names, a byte-order mark, CRLF, empty input, a folder, and the program
  piped into itself.
- The build from before `undo COUNT`: five invented scripts and their output are the same, and times
  are the same within noise. Bug 1 is as slow there.
- About twenty kinds of large session, most of them of 20,000 steps.

### Bugs
Both scripts are of the size that NOTES.md says to serve. They begin with 100 shapes in a group:

    start() {
      echo 'people ann bo'
      seq -f 'ann: add s%g at 0 0 red' 100
      echo "ann: group $(seq -f 's%g' -s ' ' 100) as @g"
    }

**1. Moving a group and undoing it, 10,000 times, takes two minutes.**

    { start; yes $'ann: move @g by 1 0\nann: undo' | head -20000; echo settle; } | tmp/main run

It should take a second or two. 20,000 moves of that group with no undo take 1.2 s, and the same
script with `color @g blue` for the move takes 0.6 s. It took 124 s. README.md warns of a minute
only at 50,000 moves and undos. The last ticket's own case has it too: a dozen moves and `undo 12`,
1,500 times over, took 39 s with 100 shapes, and 180 s with 500.

**2. Merging two people's moves of one group takes about a minute.**

    { start; echo settle; yes $'ann: move @g by 1 0\nbo: move @g by 0 1' | head -20000
      echo settle; } | tmp/main run

It should take a few seconds, since the same 20,000 moves by Ann alone take 1.2 s. It took 49 to
60 s, and as long with a `split` and a `heal`. README.md gives a minute for ten times as many.

### For the owner to decide
These are gaps that README.md or a claim names. Each was tried, and could hurt a user.

**1. Which add is an edit made on, when none of an add's values still shows?** Today it's the one
that the shape's latest work was done on, even if a later add stands. NOTES.md doesn't say. So
undoing an add can still give a shape the values of an older one:

    people ann bo
    bo: add box at 0 0 red
    bo: move box by 1 1
    bo: color box blue
    bo: ungroup box
    ann: add dot at 0 0 tan
    ann: add box at 50 50 green
    ann: move box by 1 1
    settle
    ann: move box by 1 1   // 52,52, but it counts as work on Bo's add
    bo: undo bo#3
    settle                 // green (ann#2)
    ann: undo ann#2        // red (bo#1)

If Ann's second move counted as work on her own add, rule 9 would keep the box green.

**2. May an undo with a count hide a change that came between the gestures that it takes?** The
ticket says that it never hides anyone else's later change. What's proved is for a change that's
later than all that it took on that shape. Here Bo's blue is later than ann#1 but not than ann#4,
and it gives way to an undone add. That follows rule 5.

    people ann bo
    ann: add box at 0 0 red
    settle
    bo: color box blue
    settle
    ann: delete box
    ann: add box at 9 9 green
    settle
    bo: move box by 1 1
    ann: undo 2
    ann: move box by 2 2
    ann: move box by 2 2
    settle                 // blue (bo#1)
    ann: undo 3            // takes ann#5 ann#4 ann#1, and leaves green (ann#3, undone)

**3. Should a long `wait` or `settle` be quick when there's nothing new to send?** With two people,
`wait 1000000000` takes 80 s, so the 2^56 ticks that README.md allows would never end. `settle` can
be as slow, which README.md doesn't say. This took 228 s:

    people ann bo
    network delay 4294967295
    ann: add s0 at 0 0 red
    wait 1
    network delay 1
    settle

**4. Is naming a group on a crowded board fast enough?** With 10,000 shapes, 10,000 moves of a group
of two take 18 s. Naming the two shapes instead takes 0.05 s.
