# Notes

## Open questions about the spec
- Should `invent` go by the board that `run` shows? It's meant to be unchanged, but it leaves out
  lines that would be refused, and which add an edit is made on can decide whether a group has any
  shapes. Today it goes by the same rules as `run`. So a rare script differs from what the same seed
  gave before rule 11, as `invent --seed 301 --people 6 --steps 2000` does.

## Rules that must always hold
1. Undoing or redoing a gesture of mine, in whatever way, never erases or hides a later change, mine
   included. On a shape that was changed later, it alters only what my gesture set.
2. Undo and redo only ever apply to my own gestures, and leave those that they don't take standing
   or undone as they were. An undo with a count takes just that many of my latest that stand, by
   their numbers, whatever I last redid, or it takes none. A plain undo has a count of 1.
3. A gesture that touches several shapes arrives, is undone and is redone as a whole.
4. Any undo, with a count or not, followed by a plain redo, with nothing in between, gives me the
   same board and history.
5. Every property shows the latest gesture that set it and isn't undone, and names that gesture.
   The one exception is the add that a shape's latest standing work was done on, as that work's
   author saw it. Even when it's undone, it covers every earlier gesture on the shape, so a property
   that no later standing gesture set shows the add's own value, marked as undone.
6. However many people there are, those who can reach each other have the same board after `settle`,
   whatever was lost, repeated or reordered.
7. A crash changes neither my board nor my history, nor what a plain undo or redo would take.
8. Making gestures and undoing them all, with nothing in between, gives me the board that I had. If
   nobody saw them and I redo none of them, they never show again.
9. When I undo my add, and the shape's latest standing work was done on it, the shape keeps the
   position, color and group that it showed. Only the "undone" marks change.
10. My history never contradicts my board: a change shows just when the board names its gesture for
    that property, or for that deletion. Asking for it changes and sends nothing.
11. An edit is made on the later of two adds, as its author's board has them: the latest standing
    add of that name, and the add that the shape's latest standing work was done on. It doesn't
    matter whether any of that add's values still shows.
12. `@g` means just the shapes that my board shows in that group, whatever was undone, redone or
    merged.

## Other rules
- "Later" is the Lamport order. A gesture is later than every gesture that its author had received,
  and a tie goes to whoever is further along the list of people. So the gesture that wins may have
  been made first by the wall clock.
- An undone add stays under later work, mine or anyone's, until that's undone too. Redoing such work
  brings the add back under it. Of several adds of one name, it's the one that the latest standing
  work was done on. No other undone gesture ever shows.
- An undone add covers what's earlier (rule 5) whether or not a delete before it stands. Moves,
  `@group` targets and refusals go by what the board shows, and new work on the shape is work on
  that same add. Once all the work on it is undone too, the older shape or its deletion is back.
- The later of a delete and an edit wins. A later edit brings the whole shape back, with the values
  that it had.
- A redo puts the gesture back in its old place in the order. So it doesn't cover what others did
  after receiving the gesture, and a redone delete spares a shape that they have worked on since. It
  may cover work by someone who hadn't received it, as the gesture would have without the undo.
- A plain redo reverses my most recent undo, of any kind, among those since my last new gesture that
  have anything left to redo. It restores, earliest first, all that the undo took, except what I've
  redone by name since. So my new gesture ends my chance of a plain redo, but never of a redo by
  name. Other people's gestures end neither. The board's `can redo` names all that it would restore.
- An undo with a count spares what's later than all that it took on that shape. A change that came
  between those gestures follows rule 5, so an undone add may then cover it.
- Each gesture that an undo or a redo takes travels in a message of its own. So others may for a
  while see only the first few of them undone or redone, each whole.
- An undo with a count is refused with the first that applies of `the node is down`, `nothing to
  undo` and `only 2 to undo`, which gives how many of my gestures stand.
- A count, and the number in a gesture's name, are read like any other number in a script. So
  `ann#03` is `ann#3`, and one that's below 1 or doesn't fit in 64 bits is a mistake. So is a count
  with a name, or on a redo. A person's name may itself contain `#`, or be a number.
- In a history, `covered by` lists gestures in the Lamport order, whoever made them.
- Undoing a gesture that others have completely covered still takes one step, and changes nothing
  visible until they undo theirs.
- A position is one property. A move records where each shape ends up, so two moves made at the same
  time don't add up, and undoing mine doesn't shift a shape that you moved afterward.
- A shape is in at most one group, and groups don't nest. A gesture on a group covers the members on
  its author's board at that moment. Grouping into a name that's in use joins that group.
- A shape's name is its identity. Two people who add the same name at once get one shape. A deleted
  name can be added again, which sets all of its properties anew and keeps its history beneath.
- A gesture is refused as a whole if any target is missing, or a position wouldn't fit in 64 bits.
- The people are fixed for a run and follow the rules. A journal is never lost or damaged.
- The people named in a `split` can reach each other, even if an earlier split had parted them.
- With up to eight people, a node answers all gossip in full. With more, it rations its answers, so
  what was lost may take more ticks to arrive. `invent` tries its lines without rationing. So when a
  script of dozens of people is run, a few of its lines may be refused.
- Sessions of about 20,000 steps are the size to serve, and must not get slower. That many tries and
  undos on a group of 100 shapes, or moves of it that have to be merged, take a few seconds at most.
  10,000 moves of a small group take under a second on a board of 10,000 shapes. 200 people with 100
  gestures each, or 1,000 with one, need about 1 GB. Longer sessions may be slow, and need no
  snapshots.
- A very long `wait`, a `settle` after a huge delay is lowered, and hundreds of restarts may be
  slow.
- In a session of 20,000 steps, one history adds a second at most, unless its output passes 100 MB
  or the person's gestures have made ten million changes. It prints every name, however many.
