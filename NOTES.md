# Notes

## Rules that must always hold
1. Undoing or redoing a gesture of mine, in whatever way, never erases or hides a later change, mine
   included. On a shape that was changed later, it alters only what my gesture set.
2. Undo and redo only ever apply to my own gestures, and leave those that they don't take standing
   or undone as they were.
3. A gesture that touches several shapes arrives, is undone and is redone as a whole.
4. Any undo followed by a plain redo, with nothing in between, gives me the same board and history.
5. Every property shows the latest standing gesture that set it, and names that gesture. The one
   exception is in rule 6, and no other undone gesture ever shows.
6. An undone add stays for as long as it's the shape's *base*, which is the add that the shape's
   latest standing work was done on, whoever did that work.
   - An edit is done on the later of two adds, as its author's board has them: the base, and the
     latest standing add of that name. It doesn't matter whether any of that add's values shows.
   - An undone base still covers every earlier gesture on the shape, whether or not a delete before
     it stands. A property that no later standing gesture set shows the base's own value, marked as
     undone, and moves and refusals go by that value. So undoing a base changes only the marks.
   - Once the work on it is undone too, the older shape or its deletion is back. Redoing that work
     brings the add back under it.
7. An undo with a count takes just that many of my latest standing gestures, by their numbers,
   whatever I last redid. A plain undo has a count of 1.
   - Otherwise it takes none, and is refused with the first that applies of `the node is down`,
     `nothing to undo` and `only 2 to undo`, which gives how many of my gestures stand.
   - It spares what's later than all that it took on that shape. A change that came between those
     gestures follows rule 6, so an undone add may then cover it.
   - Each gesture that it takes, or that its redo restores, travels in a message of its own. So
     others may for a while see only the first few of them undone or redone.
8. However many people there are, those who can reach each other have the same board after `settle`,
   whatever was lost, repeated or reordered.
9. A crash changes neither my board nor my history, nor what a plain undo or redo would take.
10. Making gestures and undoing them all, with nothing in between, gives me the board that I had. If
    nobody saw them and I redo none of them, they never show again.
11. My history never contradicts my board: a change shows just when the board names its gesture for
    that property, or for that deletion. Asking for it changes and sends nothing.
12. `@g` means just the shapes that my board shows in that group, whatever was undone, redone or
    merged.

## Other rules
- "Later" is the Lamport order. A gesture is later than every gesture that its author had received,
  and a tie goes to whoever is further along the list of people. So the gesture that wins may have
  been made first by the wall clock.
- The later of a delete and an edit wins. A later edit brings the whole shape back, with the values
  that it had.
- A redo puts the gesture back in its old place in the order. So it doesn't cover what others did
  after receiving the gesture, and a redone delete spares a shape that they have worked on since. It
  may cover work by someone who hadn't received it, as the gesture would have without the undo.
- A plain redo reverses my most recent undo, of any kind, among those since my last new gesture that
  have anything left to redo. It restores, earliest first, all that the undo took, except what I've
  redone by name since. So my new gesture ends my chance of a plain redo, but never of a redo by
  name. Other people's gestures end neither.
- Undoing a gesture that others have completely covered still takes one step, and changes nothing
  visible until they undo theirs.
- A position is one property. A move records where each shape ends up, so two moves made at the same
  time don't add up, and undoing mine doesn't shift a shape that you moved afterward.
- A shape is in at most one group, and groups don't nest. A gesture on a group covers the members on
  its author's board at that moment. Grouping into a name that's in use joins that group.
- A shape's name is its identity. Two people who add the same name at once get one shape. A deleted
  name can be added again, which sets all of its properties anew and keeps the earlier gestures
  beneath.
- A gesture is refused as a whole if any target is missing, or a position wouldn't fit in 64 bits.
- A count, and the number in a gesture's name, are read like any other number in a script. So
  `ann#03` is `ann#3`, and one that's below 1 or doesn't fit in 64 bits is a mistake. So is a count
  with a name, or on a redo. A person's name may itself contain `#`, or be a number.
- The people are fixed for a run and follow the rules. A journal is never lost or damaged.
- The people named in a `split` can reach each other, even if an earlier split had parted them.
- Sessions of about 20,000 steps are the size to serve, and must not get slower. Longer ones may be
  slow, as may the other cases that README.md lists under "What it costs". At that size:
  - Tries and undos on a group of 100 shapes, or moves of it that have to be merged, take a few
    seconds at most. 10,000 moves of a small group take under a second among 10,000 shapes.
  - 200 people with 100 gestures each, or 1,000 with one, need about 1 GB.
  - One history adds a second at most, unless its output passes 100 MB or the person's gestures have
    made ten million changes. It prints every name, however many.
