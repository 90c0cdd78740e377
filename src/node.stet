// The rules by which a node keeps its replica in step with the others. A node sends each of its
// owner's actions once, and repairs losses by gossip: now and then it tells its peers how much it
// has, and they send what it lacks, whoever the author was.
import ./gestures { Action, Change, Person }
import ./replica { Replica }

// For each person, how many of their actions a node has applied.
pub type Progress = List<Size>

// `after` is the author's progress just before the action. A whole gesture travels in one event.
pub data Event { action: Action, after: Progress }

// The events that a node has applied, in order. It's the only thing that survives a crash.
pub type Journal = List<Frozen<Event>>

pub type Message = event(Frozen<Event>) | summary(Progress)

pub data Envelope { from: Person, to: Person, message: Message }

// The most events by one author that are sent in answer to a summary. The next summary gets more.
const batch_size = 64

pub type Node {
  pub readonly replica: Replica,
  pub readonly journal: Journal = [],
  by_author: List<List<Frozen<Event>>>,
  // Events that arrived ahead of something that they depend on, by author and index.
  early: Map<(Person, Size), Frozen<Event>> = Map(),
  outbox: List<Envelope> = [],
}

fn Event.author(self) -> Person { @action.gesture.author }

// The event's position among its author's actions.
fn Event.index(self) -> Size { @after[@author()] }

// Starts a node from its journal, which is empty the first time.
pub fn Node.start(owner: Person, people: Size, journal: Journal = []) -> Node {
  require owner < people

  var node = Node { replica: Replica(owner), by_author: List.filled_by(people, _ => []) }
  for event in journal { node.accept(event) }
  node
}

pub fn Node.progress(self) -> Progress { @by_author.map(events => events.size) }

pub fn Node.make(edit self, take changes: List<Change>) -> Action {
  action = @replica.make(changes)
  @publish(action)
  action
}

pub fn Node.undo(edit self) -> Action? {
  action = try @replica.undo()
  @publish(action)
  action
}

pub fn Node.redo(edit self) -> Action? {
  action = try @replica.redo()
  @publish(action)
  action
}

// The event is in the journal before anyone can hear of it. Otherwise a node that crashed could
// give the same index to two different actions.
fn Node.publish(edit self, action: Action) {
  event = Frozen.of(Event { action, after: @progress() })
  @record(event)
  @broadcast(:event(event))
}

pub fn Node.gossip(edit self) { @broadcast(:summary(@progress())) }

pub fn Node.receive(edit self, from: Person, message: Message) {
  match message {
    :event(event) => if event.index() >= @by_author[event.author()].size {
      @early[(event.author(), event.index())] = event
      while @take_ready() is some(ready) { @accept(ready) }
    }
    :summary(theirs) => for author, events in @by_author {
      if theirs[author] >= events.size { continue }
      for event in events[theirs[author]..].first_items(batch_size) {
        @outbox.push(Envelope { from: @replica.owner, to: from, message: :event(event) })
      }
    }
  }
}

// Returns the messages that are waiting to be sent.
pub fn Node.take_outbox(edit self) -> List<Envelope> { replace(edit @outbox, []) }

// An event is ready once this node has all that its author had. So an undo never overtakes its
// gesture, and a change never overtakes the creation of its shape.
fn Node.take_ready(edit self) -> Frozen<Event>? {
  for author in 0..@by_author.size {
    next = (author, @by_author[author].size)
    if @early.get(next) is some(event) and @has_reached(event.after) {
      return @early.swap_remove(next)
    }
  }

  none
}

fn Node.has_reached(self, progress: Progress) -> Bool {
  every person, count in progress { @by_author[person].size >= count }
}

fn Node.accept(edit self, event: Frozen<Event>) {
  @replica.apply(event.action)
  @record(event)
}

fn Node.record(edit self, event: Frozen<Event>) {
  @journal.push(event)
  @by_author[event.author()].push(event)
}

fn Node.broadcast(edit self, message: Message) {
  for peer in 0..@by_author.size {
    if peer != @replica.owner {
      @outbox.push(Envelope { from: @replica.owner, to: peer, message })
    }
  }
}
