// A history is every action that anyone has taken, on any node. No node knows it, so it's only
// there for proofs, which compare each journal with it.
import ./journal { Event, Journal }

// An author and an index name just one event, so a count of events says which they are.
pub spec fn is_sound(history: [Frozen<Event>]) -> Bool {
  every a in history {
    every b in history {
      if a.author() == b.author() and a.after.get(a.author()) == b.after.get(b.author()) { a == b }
    }
  }
}

// The journal has nothing that didn't happen, and all that its owner did.
pub spec fn is_view_of(history: [Frozen<Event>], journal: Journal, owner: Int) -> Bool {
  (every event in journal.events { history.has(event) })
    and every event in history { event.author() != owner or journal.events.has(event) }
}

pub proof fn progress_decides_events(history: [Frozen<Event>], a: Journal, b: Journal) {
  require is_sound(history) and a.progress() == b.progress()
  require every event in a.events { history.has(event) }
  require every event in b.events { history.has(event) }
  claim a.has_same_events(b)

  prove every event in a.events { b.events.has(event) } by { count_covers(history, b, event) }
  prove every event in b.events { a.events.has(event) } by { count_covers(history, a, event) }
}

// A journal that has counted past an event has that very event.
proof fn count_covers(history: [Frozen<Event>], journal: Journal, event: Frozen<Event>) {
  require is_sound(history) and history.has(event)
  require every each in journal.events { history.has(each) }
  require event.author() < journal.people() and event.author() < event.after.size
  require event.after[event.author()] < journal.by_author[event.author()].size
  claim journal.events.has(event)

  prove journal.events.has(journal.by_author[event.author()][event.after[event.author()]])
}
