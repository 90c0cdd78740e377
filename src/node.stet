// The rules by which a node keeps its replica in step with the others. A node sends each of its
// owner's actions once, and repairs losses by gossip: now and then it tells its peers how much it
// has, and they send what it lacks, whoever the author was.
import ./gestures { Action, Change, Person }
import ./journal { Event, Journal, Progress }
import ./replay { comes_from }
import ./replica { Replica }

pub type Message = event(Frozen<Event>) | summary(Progress)

pub data Envelope { from: Person, to: Person, message: Message }

// The most events by one author that are sent in answer to a summary. The next summary gets more.
const batch_size = 64

pub type Node {
  pub readonly replica: Replica,
  pub readonly journal: Journal,
  // Events that arrived ahead of something that they depend on, by author and index.
  early: Map<(Person, Size), Frozen<Event>> = Map(),
  outbox: List<Envelope> = [],
}
  claim @replica.owner < @journal.people()
  claim every key, event in @early { key.0 == event.author() }
  // The board and the history are just what the journal gives, so a crash can't lose any of them.
  claim comes_from(@replica, @journal.events)

pub fn Node.start(owner: Person, people: Size) -> Node { Node.recover(owner, Journal(people)) }

// Starts a node again after a crash.
pub fn Node.recover(owner: Person, take journal: Journal) -> Node {
  require owner < journal.people()
  claim result.replica.owner == owner and result.journal == old journal

  var replica = Replica(owner)
  for at, event in journal.events {
    invariant replica.owner == owner
    invariant comes_from(replica, journal.events[..at])

    replica.apply(event.action)
  }

  Node { replica, journal }
}

pub fn Node.progress(self) -> Progress { @journal.progress() }

// Each of the owner's actions is in the journal before anyone can hear of it. Otherwise a node that
// crashed could give the same index to two different actions.
pub fn Node.make(edit self, take changes: List<Change>) -> Action {
  action = @replica.make(changes)
  event = @journal.add_own(action)
  @broadcast(:event(event))
  action
}

pub fn Node.undo(edit self) -> Action? {
  action = try @replica.undo()
  event = @journal.add_own(action)
  @broadcast(:event(event))
  action
}

pub fn Node.redo(edit self) -> Action? {
  action = try @replica.redo()
  event = @journal.add_own(action)
  @broadcast(:event(event))
  action
}

pub fn Node.gossip(edit self) { @broadcast(:summary(@progress())) }

pub fn Node.receive(edit self, from: Person, message: Message) {
  match message {
    :event(event) => if event.index() >= @journal.by_author[event.author()].size {
      @early[(event.author(), event.index())] = event
      while @take_ready() is some(ready) { @accept(ready) }
    }
    :summary(theirs) => for author, events in @journal.by_author {
      if theirs[author] >= events.size { continue }
      for event in events[theirs[author]..].first_items(batch_size) {
        @outbox.push(Envelope { from: @replica.owner, to: from, message: :event(event) })
      }
    }
  }
}

// Returns the messages that are waiting to be sent.
pub fn Node.take_outbox(edit self) -> List<Envelope> { replace(edit @outbox, []) }

fn Node.take_ready(edit self) -> Frozen<Event>? {
  for author, events in @journal.by_author {
    next = (author, events.size)
    if @early.get(next) is some(event) and @journal.is_ready_for(event.value) {
      return @early.swap_remove(next)
    }
  }

  none
}

fn Node.accept(edit self, event: Frozen<Event>) {
  proved require event.author() < @journal.people() and @journal.is_ready_for(event.value)

  @replica.apply(event.action)
  @journal.add(event)
}

fn Node.broadcast(edit self, message: Message) {
  for peer in 0..@journal.people() {
    if peer != @replica.owner {
      @outbox.push(Envelope { from: @replica.owner, to: peer, message })
    }
  }
}

// A crash loses nothing: the board, the gestures beneath it and both stacks come back as they were.
pub proof fn recovery_loses_nothing(node: Node) {
  claim if Node.recover(node.replica.owner, node.journal) returns recovered {
    identical(recovered.replica, node.replica)
  }
}
