// What a journal means, and why the order in which its events arrived doesn't matter. Nothing here
// is built into the program.
import ./canvas { Canvas, has_same_gestures }
import ./gestures { GestureId, Person, Property }
import ./journal { Event, Journal }
import ./ledger { Write }
import ./replica { Replica, writes }

// The replica is what comes of applying these events to an empty one.
pub spec fn comes_from(replica: Replica, events: [Frozen<Event>]) -> Bool {
  identical(replayed(replica.owner, events), some(replica))
}

spec fn replayed(owner: Person, events: [Frozen<Event>]) -> Replica? {
  last = events.last() else return Replica(owner)
  (try replayed(owner, events[..events.size - 1])).after(last.action)
}

// The canvas holds the writes that these events make, and no others.
pub spec fn holds_just(canvas: Canvas, events: [Frozen<Event>]) -> Bool {
  every shape: Text, property: Property, write: Write {
    canvas.holds(shape, property, write)
      == any event in events { writes(event.action, shape, property, write) }
  }
}

spec fn is_undo(event: Frozen<Event>, id: GestureId) -> Bool {
  event.action.gesture == id and event.action.step is :undone(_)
}

spec fn is_redo(event: Frozen<Event>, id: GestureId) -> Bool {
  event.action.gesture == id and event.action.step is :redone
}

// Whether the gesture has an undo with no redo after it.
spec fn ends_undone(events: [Frozen<Event>], id: GestureId) -> Bool {
  any i in 0..events.size {
    is_undo(events[i], id) and every j in i + 1..events.size { not is_redo(events[j], id) }
  }
}

pub proof fn replay_holds_its_writes(replica: Replica, events: [Frozen<Event>]) {
  require comes_from(replica, events)
  claim holds_just(replica.canvas, events)
  decreases events.size

  if events.is_empty() { return }
  earlier = events[..events.size - 1]
  if replayed(replica.owner, earlier) is some(before) { replay_holds_its_writes(before, earlier) }
}

proof fn replay_withdraws(replica: Replica, events: [Frozen<Event>], id: GestureId) {
  require comes_from(replica, events)
  claim replica.canvas.withdrawn.has(id) == ends_undone(events, id)
  decreases events.size

  if events.is_empty() { return }
  earlier = events[..events.size - 1]
  if replayed(replica.owner, earlier) is some(before) { replay_withdraws(before, earlier, id) }
}

// A gesture's undos and redos all have one author, so every journal has them in the same order.
proof fn ends_undone_in_both(a: Journal, b: Journal, id: GestureId) {
  require a.has_same_events(b) and ends_undone(a.events, id)
  claim ends_undone(b.events, id)
}

// The same actions, in any two orders that a journal allows, leave the same gestures standing.
pub proof fn order_does_not_matter(first: Replica, a: Journal, second: Replica, b: Journal) {
  require comes_from(first, a.events) and comes_from(second, b.events) and a.has_same_events(b)
  claim has_same_gestures(first.canvas, second.canvas)

  replay_holds_its_writes(first, a.events)
  replay_holds_its_writes(second, b.events)
  prove every id: GestureId {
    first.canvas.withdrawn.has(id) == second.canvas.withdrawn.has(id)
  } by {
    replay_withdraws(first, a.events, id)

    // The same goes for the other replica.
    replay_withdraws(second, b.events, id)

    // What ends undone in either journal does so in the other.
    if ends_undone(a.events, id) { ends_undone_in_both(a, b, id) }
    if ends_undone(b.events, id) { ends_undone_in_both(b, a, id) }
  }
}
