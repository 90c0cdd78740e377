// The rules by which a node keeps its replica in step with the others. A node sends each of its
// owner's actions once, and repairs losses by gossip: now and then it tells its peers how much it
// has, and they send what it lacks, whoever the author was.
import ./edits { Edit }
import ./gestures { Change, Person, Step }
import ./groups { Groups, new_groups_follow, still_follows }
import ./journal { Event, Journal, Progress }
import ./rationing { Answering, Ration }
import ./replay { comes_from, replay_holds_its_writes }
import ./replica { Replica }

pub type Message = event(Frozen<Event>) | summary(Frozen<Progress>)

pub spec fn Message.is_from(self, all_events: [Frozen<Event>]) -> Bool {
  if self is :event(event) { all_events.has(event) } else { true }
}

pub data Envelope { from: Person, to: Person, message: Message }

// What a node's owner asks it to do. An undo or a redo takes their gesture of this `number`, or
// with none the one that's on top of its stack.
pub type Intent =
  | make(changes: Frozen<List<Change>>, words: Text)
  | undo(number: Int?, joins_last: Bool)
  | redo(number: Int?)

pub spec fn Intent.step(self) -> Step {
  match self {
    :make(changes, words) => :made(changes, words)
    :undo(_, joins_last) => :undone(joins_last)
    :redo(_) => :redone
  }
}

// The most events by one author that are sent in answer to a summary. The next summary gets more.
const max_answer_per_author = 64

pub type Node {
  pub readonly replica: Replica,
  pub readonly journal: Journal,
  groups: Groups = Groups(),
  // Events that arrived ahead of something that they depend on, by author and index.
  early: Map<(Person, Size), Frozen<Event>> = Map(),
  outbox: List<Envelope> = [],
  ration: Ration,
}
  claim @replica.owner < @journal.people()
  claim every key, event in @early { key.0 == event.author() }
  claim every event in @journal.events { event.action.gesture.time <= @replica.clock }
  // The board and both stacks are just what the journal gives, so a crash can't lose any of them.
  claim comes_from(@replica, @journal.events)
  claim @groups.follows(@replica.canvas, @journal.events)

// Whether the event is waiting here, to be applied or to be sent.
pub spec fn Node.has_waiting(self, event: Frozen<Event>) -> Bool {
  (any _, early in @early { early == event })
    or any envelope in @outbox { envelope.message == :event(event) }
}

// The journal has only grown, and every event that's here was here before or came in `arrival`.
pub spec fn Node.invents_nothing(self, before: Node, arrival: Message?) -> Bool {
  @replica.owner == before.replica.owner
    and @journal.people() == before.journal.people()
    and before.journal.events.is_prefix_of(@journal.events)
    and every event: Frozen<Event> {
      if @journal.events.has(event) or @has_waiting(event) {
        before.journal.events.has(event) or before.has_waiting(event) or arrival == :event(event)
      }
    }
}

// The journal has gained one event, the owner's action, which comes after all that it had.
pub spec fn Node.has_taken(self, before: Node, event: Frozen<Event>) -> Bool {
  @journal.events == before.journal.events + [event]
    and event.author() == @replica.owner
    and event.after == before.progress()
    and @invents_nothing(before, :event(event))
}

pub fn Node.start(owner: Person, people: Size) -> Node { Node.recover(owner, Journal(people)) }

// Starts a node again after a crash.
pub fn Node.recover(owner: Person, take journal: Journal) -> Node {
  require owner < journal.people()
  claim result.replica.owner == owner and result.journal == old journal
  claim every event: Frozen<Event> { not result.has_waiting(event) }

  var replica = Replica(owner)
  for at, event in journal.events {
    invariant comes_from(replica, journal.events[..at])

    replica.apply(event.action)
  }

  proof replay_holds_its_writes(replica, journal.events)
  proof new_groups_follow(Groups(), replica.canvas, journal.events)
  Node { replica, ration: Ration(owner, journal.people()), journal }
}

pub fn Node.into_journal(take self) -> Journal { @journal }

pub fn Node.progress(self) -> Progress { @journal.progress() }

// Returns the changes that this edit would make, or fails with the reason that it's refused.
pub fn Node.changes_for(edit self, request: Edit) -> Frozen<List<Change>> {
  proved require @replica.canvas.is_complete()
  claim identical(self, Node { ..old self, groups: @groups })
  claim if succeeds { @replica.canvas.allows(result) }

  if request.names_a_group() { @groups.catch_up(@replica.canvas, @journal.events) }
  edits.changes_for(request, @replica.canvas, @groups)
}

// Returns the journal's event, which is shared and needs no copy, or none if there's no such
// gesture to undo or redo. The event is in the journal before anyone can hear of it. Otherwise a
// node that crashed could give the same index to two different actions.
pub fn Node.act(edit self, take intent: Intent) -> Frozen<Event>? {
  claim match old intent {
    :make(_, _) => result is some(event) and event.action.gesture.time > (old @replica).clock
    :undo(number, _) => result?.action.gesture == (old @replica).to_undo(number)
    :redo(number) => result?.action.gesture == (old @replica).to_redo(number)
  }

  claim if result is some(event) {
    event.action.step == (old intent).step() and @has_taken(old self, event)
  } else {
    identical(self, old self)
  }

  action = match take intent {
    :make(changes, words) => @replica.make(changes, words)
    :undo(number, joins_last) => try @replica.undo(number, joins_last)
    :redo(number) => try @replica.redo(number)
  }

  event = @journal.add_own(action)
  proof still_follows(@groups, (old @replica).canvas, @replica.canvas, (old @journal).events, event)
  @broadcast(:event(event))
  event
}

pub fn Node.gossip(edit self) {
  claim @invents_nothing(old self, none)

  @ration.start_round()
  @broadcast(:summary(Frozen.of(@progress())))
}

pub fn Node.receive(edit self, from: Person, message: Message, answering: Answering) {
  claim @invents_nothing(old self, message)

  match message {
    :event(event) => if event.index() >= @journal.by_author[event.author()].size {
      if @journal.is_ready_for(event.value) {
        @accept(event)
        while @take_ready() is some(ready) { @accept(ready) }
      } else {
        @early[(event.author(), event.index())] = event
      }
    }
    :summary(theirs) => if @ration.may_answer(from, answering) { @answer(from, theirs) }
  }
}

fn Node.answer(edit self, peer: Person, theirs: [Size]) {
  for author, events in @journal.by_author {
    if theirs[author] >= events.size { continue }
    for event in events[theirs[author]..].first_items(max_answer_per_author) {
      @outbox.push(Envelope { from: @replica.owner, to: peer, message: :event(event) })
      @ration.spend_one()
    }
  }
}

pub fn Node.has_messages_to_send(self) -> Bool { not @outbox.is_empty() }

// Returns the messages that are waiting to be sent.
pub fn Node.take_outbox(edit self) -> List<Envelope> {
  claim @invents_nothing(old self, none)
  claim every envelope in result {
    if envelope.message is :event(event) { (old self).has_waiting(event) }
  }

  replace(edit @outbox, [])
}

fn Node.take_ready(edit self) -> Frozen<Event>? {
  if @early.is_empty() { return none }

  for author, events in @journal.by_author {
    next = (author, events.size)
    if @early.get(next) is some(event) and @journal.is_ready_for(event.value) {
      return @early.swap_remove(next)
    }
  }

  none
}

fn Node.accept(edit self, event: Frozen<Event>) {
  proved require event.author() < @journal.people() and @journal.is_ready_for(event.value)

  @replica.apply(event.action)
  @journal.add(event)
  proof still_follows(@groups, (old @replica).canvas, @replica.canvas, (old @journal).events, event)
}

fn Node.broadcast(edit self, message: Message) {
  claim @invents_nothing(old self, message)
  claim identical(self, Node { ..old self, outbox: @outbox })

  for peer in 0..@journal.people() {
    if peer != @replica.owner {
      @outbox.push(Envelope { from: @replica.owner, to: peer, message })
    }
  }
}
