// `all_events` is every action that anyone has taken, on any node. No node knows it, so it's only
// there for proofs, which compare each journal with it.
import ./canvas { looks_the_same, same_gestures_look_the_same }
import ./gestures { GestureId, Property, adds_shape, sets_each_property_once }
import ./journal { Event, Journal }
import ./ledger { Write, write_of }
import ./node { Node }
import ./replay { order_does_not_matter, replay_holds_its_writes }
import ./replica { writes }

pub spec fn is_sound(all_events: [Frozen<Event>]) -> Bool {
  has_one_event_per_index(all_events)
    and has_distinct_gestures(all_events)
    and every event in all_events { follows_adds(all_events, event) }
}

// An author and an index name just one event, so a count of events says which they are.
spec fn has_one_event_per_index(all_events: [Frozen<Event>]) -> Bool {
  every a in all_events {
    every b in all_events {
      if a.author() == b.author() and a.after.get(a.author()) == b.after.get(b.author()) { a == b }
    }
  }
}

// No two gestures share an id, and none gives a property two values.
spec fn has_distinct_gestures(all_events: [Frozen<Event>]) -> Bool {
  every a in all_events {
    if a.action.step is :made(changes, _) {
      sets_each_property_once(changes) and every b in all_events {
        if b.action.step is :made(_, _) and a.action.gesture == b.action.gesture { a == b }
      }
    }
  }
}

// A gesture only touches shapes that it adds, or whose add its author had received.
pub spec fn follows_adds(events: [Frozen<Event>], event: Frozen<Event>) -> Bool {
  if event.action.step is :made(changes, _) {
    every change in changes {
      any add in events {
        is_add_of(add, change.shape, write_of(event.action.gesture, change).add_id())
          and (add == event or add.is_cause_of(event.value))
      }
    }
  }
}

spec fn is_add_of(event: Frozen<Event>, shape: Text, id: GestureId) -> Bool {
  event.action.step is :made(changes, _)
    and adds_shape(changes, shape)
    and event.action.gesture == id
}

// The journal has nothing that didn't happen, and all that its owner did.
pub spec fn is_view_of(all_events: [Frozen<Event>], journal: Journal, owner: Int) -> Bool {
  (every event in journal.events { all_events.has(event) })
    and every event in all_events { event.author() != owner or journal.events.has(event) }
}

pub proof fn progress_decides_board(all_events: [Frozen<Event>], a: Node, b: Node) {
  require is_sound(all_events) and a.journal.has_same_progress(b.journal)
  require every event in a.journal.events { all_events.has(event) }
  require every event in b.journal.events { all_events.has(event) }
  claim a.journal.has_same_events(b.journal) and looks_the_same(a.replica.canvas, b.replica.canvas)

  progress_decides_events(all_events, a.journal, b.journal)
  order_does_not_matter(a.replica, a.journal, b.replica, b.journal)
  same_gestures_look_the_same(a.replica.canvas, b.replica.canvas)
}

proof fn progress_decides_events(all_events: [Frozen<Event>], a: Journal, b: Journal) {
  require has_one_event_per_index(all_events) and a.has_same_progress(b)
  require every event in a.events { all_events.has(event) }
  require every event in b.events { all_events.has(event) }
  claim a.has_same_events(b)

  prove every event in a.events { b.events.has(event) } by { count_covers(all_events, b, event) }

  // And the other way round.
  prove every event in b.events { a.events.has(event) }
}

// A journal that has counted past an event has that very event.
proof fn count_covers(all_events: [Frozen<Event>], journal: Journal, event: Frozen<Event>) {
  require has_one_event_per_index(all_events) and all_events.has(event)
  require every each in journal.events { all_events.has(each) }
  require event.author() < journal.people() and event.author() < event.after.size
  require event.after[event.author()] < journal.by_author[event.author()].size
  claim journal.events.has(event)

  prove journal.events.has(journal.by_author[event.author()][event.after[event.author()]])
}

// Causes arrive first, so a node that knows of a shape has its add.
proof fn has_add(
  all_events: [Frozen<Event>],
  node: Node,
  shape: Text,
  property: Property,
  write: Write,
) {
  require is_sound(all_events) and node.replica.canvas.holds(shape, property, write)
  require every event in node.journal.events { all_events.has(event) }
  claim any add in node.journal.events { is_add_of(add, shape, write.add_id()) }

  replay_holds_its_writes(node.replica, node.journal.events)
  if node.journal.events.first_where(each => writes(each.action, shape, property, write))
      is some(event) {
    prove follows_adds(all_events, event)
    prove every add in all_events {
      if add.is_cause_of(event.value) { node.journal.events.has(add) }
    } by {
      count_covers(all_events, node.journal, add)
    }
  }
}

pub proof fn shapes_are_complete(all_events: [Frozen<Event>], node: Node) {
  require is_sound(all_events) and every event in node.journal.events { all_events.has(event) }
  claim node.replica.canvas.is_complete()

  replay_holds_its_writes(node.replica, node.journal.events)
  prove every shape: Text, property: Property, write: Write {
    if node.replica.canvas.holds(shape, property, write) {
      node.replica.canvas.was_added_by(shape, write.add_id())
    }
  } by {
    has_add(all_events, node, shape, property, write)
    if node.journal.events.first_where(each => is_add_of(each, shape, write.add_id())) is some(add)
        and add.action.step is :made(changes, _) {
      prove every change in changes {
        node.replica.canvas.holds(
          change.shape,
          change.value.property(),
          write_of(add.action.gesture, change),
        )
      }
    }
  }
}

// A gesture that its author's board allows comes after an add of every shape in it.
pub proof fn allowed_follows_adds(all_events: [Frozen<Event>], node: Node, event: Frozen<Event>) {
  require is_sound(all_events) and every each in node.journal.events { all_events.has(each) }
  require every each in node.journal.events { each.is_cause_of(event.value) }
  require if event.action.step is :made(changes, _) {
    node.replica.canvas.allows(changes) and event.action.gesture.time > node.replica.clock
  }

  claim follows_adds(all_events + [event], event)

  prove every shape: Text, property: Property, write: Write {
    if node.replica.canvas.holds(shape, property, write) {
      any add in node.journal.events { is_add_of(add, shape, write.add_id()) }
    }
  } by {
    has_add(all_events, node, shape, property, write)
  }

  shapes_are_complete(all_events, node)
}
