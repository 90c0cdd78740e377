# Notes

## Open questions about the spec
- May a history take over a second when its output is huge? In 20,000 steps, gestures on a group of
  thousands can each be covered by thousands of others, and the ticket asks for every name. Today
  they're all printed, which takes over a second from about 150 MB. README.md has the timings.

## Rules that must always hold
1. My undo or redo, by name or not, never erases or hides a later change, mine included. On a shape
   that was changed later, it alters only what my gesture set.
2. Undo and redo only ever apply to one of my own gestures, and leave every other standing or undone
   as it was. A plain undo takes my latest that stands, by its number, whatever I last redid.
3. A gesture that touches several shapes arrives, is undone and is redone as a whole.
4. Any undo followed by a plain redo, with nothing in between, gives me the same board and history.
5. Every property shows the latest gesture that set it and isn't undone, and names that gesture.
   The one exception is the add that a shape's latest standing work was done on, as that work's
   author saw it. Even when it's undone, it covers every earlier gesture on the shape, so a property
   that no later standing gesture set shows the add's own value, marked as undone.
6. Once messages get through, everyone has the same board, whatever was lost, repeated or reordered.
7. A crash changes neither my board nor my history, nor what a plain undo or redo would take.
8. Making gestures and undoing them all, with nothing in between, gives me the board that I had. If
   nobody saw them and I redo none of them, they never show again.
9. When I undo my add, and the shape's latest standing work was done on it, the shape keeps the
   position, color and group that it showed. Only the "undone" marks change.
10. My history never contradicts my board: a change shows just when the board names its gesture for
    that property, or for that deletion. Asking for it changes and sends nothing.

## Other rules
- "Later" is the Lamport order. A gesture is later than every gesture that its author had received,
  and a tie goes to whoever is further along the list of people. So the gesture that wins may have
  been made first by the wall clock.
- An undone add stays under later work, mine or anyone's, until that's undone too. Redoing such work
  brings the add back under it. Of several adds of one name, it's the one that the latest standing
  work was done on. No other undone gesture ever shows.
- An undone add covers what's earlier (rule 5) whether or not a delete before it stands. Moves,
  `@group` targets and refusals go by what the board shows, and new work on the shape is work on
  that same add. Once all the work on it is undone too, the older shape or its deletion is back.
- The later of a delete and an edit wins. A later edit brings the whole shape back, with the values
  that it had.
- A redo puts the gesture back in its old place in the order. So it doesn't cover what others did
  after receiving the gesture, and a redone delete spares a shape that they have worked on since. It
  may cover work by someone who hadn't received it, as the gesture would have without the undo.
- A plain redo takes the gesture that I undid most recently, by name or not, among those that I
  undid since my last new gesture and that are still undone. So my new gesture ends my chance of a
  plain redo, but never of a redo by name. Other people's gestures end neither.
- The number in a gesture's name is read like any other in a script. So `ann#03` is `ann#3`, and one
  that doesn't fit in 64 bits is a mistake. A person's name may itself contain `#`.
- In a history, `covered by` lists gestures in the Lamport order, whoever made them.
- Undoing a gesture that others have completely covered still takes one step, and changes nothing
  visible until they undo theirs.
- A position is one property. A move records where each shape ends up, so two moves made at the same
  time don't add up, and undoing mine doesn't shift a shape that you moved afterward.
- A shape is in at most one group, and groups don't nest. A gesture on a group covers the members on
  its author's board at that moment. Grouping into a name that's in use joins that group.
- A shape's name is its identity. Two people who add the same name at once get one shape. A deleted
  name can be added again, which sets all of its properties anew and keeps its history beneath.
- A gesture is refused as a whole if any target is missing, or a position wouldn't fit in 64 bits.
- The people are fixed for a run and follow the rules. A journal is never lost or damaged.
- The people named in a `split` can reach each other, even if an earlier split had parted them.
- Sessions of about 20,000 steps are the size to serve, and must not get slower. Longer ones may be
  slow, and need no snapshots. In a session of that size, one history adds a second at most,
  except as the open question says.
