// The actions that a node has applied. It's the only thing that survives a crash.
import ./gestures { Action, Person }

// For each person, how many of their actions a node has applied.
pub type Progress = List<Size>

// `after` is the author's progress just before the action. A whole gesture travels in one event.
pub data Event { action: Action, after: Progress }

pub fn Event.author(self) -> Person { @action.gesture.author }

// How many actions its author had taken before this one.
pub fn Event.index(self) -> Size { @after[@author()] }

// Whether the author of `later` had applied this event by then.
pub spec fn Event.is_cause_of(self, later: Event) -> Bool {
  @after.get(@author()) is some(index) and later.after.get(@author()) is some(seen) and index < seen
}

pub type Journal {
  pub readonly events: List<Frozen<Event>> = [],  // In the order that they were applied.
  pub readonly by_author: List<List<Frozen<Event>>>,
}
  // The two fields hold the same events, and none of an author's is skipped.
  claim every event in @events { is_filed(event, @by_author) }
  claim every author, log in @by_author {
    every index, event in log {
      @events.has(event) and event.author() == author and event.after.get(author) == index
    }
  }

  // No action is applied twice, or without its causes, or ahead of one of them.
  claim every j in 0..@events.size {
    every i in 0..j {
      @events[i] != @events[j] and not @events[j].is_cause_of(@events[i])
    }
  }

  claim every event in @events { covers(@by_author, event.after) }

spec fn is_filed(event: Frozen<Event>, by_author: [List<Frozen<Event>>]) -> Bool {
  event.after.size == by_author.size
    and event.author() < by_author.size
    and by_author[event.author()].get(event.after[event.author()]) == event
}

spec fn covers(by_author: [List<Frozen<Event>>], progress: Progress) -> Bool {
  progress.size == by_author.size
    and every person, count in progress { count <= by_author[person].size }
}

pub fn Journal.new(people: Size) -> Journal {
  claim result.people() == people and result.events.is_empty()

  Journal { by_author: List.filled_by(people, _ => []) }
}

pub fn Journal.people(self) -> Size { @by_author.size }

pub spec fn Journal.has_same_events(self, other: Journal) -> Bool {
  (every event in @events { other.events.has(event) })
    and every event in other.events { @events.has(event) }
}

pub spec fn Journal.has_same_progress(self, other: Journal) -> Bool {
  @by_author.size == other.by_author.size
    and every person, events in @by_author { events.size == other.by_author[person].size }
}

pub fn Journal.progress(self) -> Progress {
  claim result.size == @people()
  claim every person, count in result { count == @by_author[person].size }

  @by_author.map(events => events.size)
}

// Whether the event is its author's next, and the journal has all that its author had. So an undo
// never overtakes its gesture, and a change never overtakes its shape's add.
pub fn Journal.is_ready_for(self, event: Event) -> Bool {
  event.after.size == @people()
    and event.index() == @by_author[event.author()].size
    and every person, count in event.after { @by_author[person].size >= count }
}

pub fn Journal.add(edit self, event: Frozen<Event>) {
  proved require event.author() < @people() and @is_ready_for(event.value)
  claim @events == old @events + [event] and @people() == (old self).people()

  @events.push(event)
  @by_author[event.author()].push(event)
}

// Adds an action that was just taken here, and so comes after all that the journal has.
pub fn Journal.add_own(edit self, take action: Action) -> Frozen<Event> {
  proved require action.gesture.author < @people()
  claim result.action == old action and result.after == (old self).progress()
  claim @events == old @events + [result] and @people() == (old self).people()

  event = Frozen.of(Event { action, after: @progress() })
  @add(event)
  event
}
