// A history is every action that anyone has taken, on any node. No node knows it, so it's only
// there for proofs, which compare each journal with it.
import ./canvas { looks_the_same, same_gestures_look_the_same }
import ./gestures { sets_each_property_once }
import ./journal { Event, Journal }
import ./node { Node }
import ./replay { order_does_not_matter, replay_holds_its_writes }

pub spec fn is_sound(history: [Frozen<Event>]) -> Bool {
  has_one_event_per_index(history) and has_distinct_gestures(history)
}

// An author and an index name just one event, so a count of events says which they are.
spec fn has_one_event_per_index(history: [Frozen<Event>]) -> Bool {
  every a in history {
    every b in history {
      if a.author() == b.author() and a.after.get(a.author()) == b.after.get(b.author()) { a == b }
    }
  }
}

// No two gestures share an id, and none gives a property two values.
spec fn has_distinct_gestures(history: [Frozen<Event>]) -> Bool {
  every a in history {
    if a.action.step is :made(changes) {
      sets_each_property_once(changes) and every b in history {
        if b.action.step is :made(_) and a.action.gesture == b.action.gesture { a == b }
      }
    }
  }
}

// The journal has nothing that didn't happen, and all that its owner did.
pub spec fn is_view_of(history: [Frozen<Event>], journal: Journal, owner: Int) -> Bool {
  (every event in journal.events { history.has(event) })
    and every event in history { event.author() != owner or journal.events.has(event) }
}

pub proof fn progress_decides_board(history: [Frozen<Event>], a: Node, b: Node) {
  require is_sound(history) and a.journal.has_same_progress(b.journal)
  require every event in a.journal.events { history.has(event) }
  require every event in b.journal.events { history.has(event) }
  claim a.journal.has_same_events(b.journal) and looks_the_same(a.replica.canvas, b.replica.canvas)

  progress_decides_events(history, a.journal, b.journal)
  order_does_not_matter(a.replica, a.journal, b.replica, b.journal)
  replay_holds_its_writes(a.replica, a.journal.events)
  prove a.replica.canvas.has_no_ties()
  same_gestures_look_the_same(a.replica.canvas, b.replica.canvas)
}

proof fn progress_decides_events(history: [Frozen<Event>], a: Journal, b: Journal) {
  require has_one_event_per_index(history) and a.has_same_progress(b)
  require every event in a.events { history.has(event) }
  require every event in b.events { history.has(event) }
  claim a.has_same_events(b)

  prove every event in a.events { b.events.has(event) } by { count_covers(history, b, event) }
  prove every event in b.events { a.events.has(event) } by { count_covers(history, a, event) }
}

// A journal that has counted past an event has that very event.
proof fn count_covers(history: [Frozen<Event>], journal: Journal, event: Frozen<Event>) {
  require has_one_event_per_index(history) and history.has(event)
  require every each in journal.events { history.has(each) }
  require event.author() < journal.people() and event.author() < event.after.size
  require event.after[event.author()] < journal.by_author[event.author()].size
  claim journal.events.has(event)

  prove journal.events.has(journal.by_author[event.author()][event.after[event.author()]])
}
