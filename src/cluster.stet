// Runs one node for each person on the simulated network, and crashes and restarts them.
import ./canvas { looks_the_same }
import ./edits { Edit }
import ./gestures { Change, Person }
import ./all_events {
  allowed_follows_adds, is_sound, is_view_of, progress_decides_board, shapes_are_complete,
}
import ./journal { Event, Journal }
import ./network { Conditions, Network }
import ./node { Intent, Message, Node }
import ./rationing { Answering }
import ./replica { Replica }

pub type Machine = up(Node) | down(Journal)

pub spec fn Machine.journal(self) -> Journal {
  match self {
    :up(node) => node.journal
    :down(journal) => journal
  }
}

pub type Cluster {
  pub readonly machines: List<Machine>,
  pub readonly network: Network,
  answering: Answering,
  all_events: ProofOnly<List<Frozen<Event>>> = proof_only([]),
}
  // Every event, wherever it is, really happened, and is safe in its author's journal.
  claim is_sound(@all_events)
  claim are_true_to(@machines, @all_events)
  claim carries_only(@network, @all_events)

spec fn are_true_to(machines: [Machine], all_events: [Frozen<Event>]) -> Bool {
  every person, machine in machines { machine.is_true_to(all_events, person, machines.size) }
}

spec fn Machine.is_true_to(self, all_events: [Frozen<Event>], owner: Int, people: Int) -> Bool {
  @journal().people() == people
    and is_view_of(all_events, @journal(), owner)
    and if self is :up(node) {
      node.replica.owner == owner and every event: Frozen<Event> {
        if node.has_waiting(event) { all_events.has(event) }
      }
    }
}

spec fn carries_only(network: Network, all_events: [Frozen<Event>]) -> Bool {
  every message: Message {
    if network.carries(message) { message.is_from(all_events) }
  }
}

pub fn Cluster.new(people: Size, answering: Answering = :rationed_in_crowds) -> Cluster {
  Cluster {
    machines: List.filled_by(people, person => :up(Node.start(person, people))),
    network: Network(people),
    answering,
  }
}

// Returns none while the person's node is down.
pub fn Cluster.node(self, person: Person) -> read Node? {
  claim if result is some(node) { node.replica.canvas.is_complete() }

  :up(node) = @machines[person] else return none
  proof shapes_are_complete(@all_events, node)
  node
}

pub spec fn Cluster.replica(self, person: Person) -> Replica? {
  if @machines.get(person) is some(:up(node)) { node.replica } else { none }
}

// Returns the changes that the person's edit would make, or fails with the reason that it's
// refused.
pub fn Cluster.changes_for(edit self, person: Person, request: Edit) -> Frozen<List<Change>> {
  proved require @replica(person) is not none  // This rules out the panic.
  claim keeps_journals(old @machines, @machines)
  claim if succeeds {
    @replica(person) is some(replica) and replica.canvas.allows(result)
  }

  :up(node) = edit @machines[person] else panic("the node is running")
  proof shapes_are_complete(@all_events, node)
  node.changes_for(request)
}

// Makes, undoes or redoes a gesture. Returns none if the person's node is down, or has no such
// gesture to undo or redo.
pub fn Cluster.act(edit self, person: Person, take intent: Intent) -> Frozen<Event>? {
  proved require if intent is :make(changes, _) and @machines.get(person) is some(:up(node)) {
    node.replica.canvas.allows(changes)
  }

  claim only_adds_events(old @machines, @machines)

  // The action is the one that was asked for, and it's in the person's journal.
  claim if result is some(event) {
    event.action.step == (old intent).step()
      and event.author() == person
      and @machines[person].journal().events.last() == event
  }

  claim if (old @machines)[person] is :up(node) {
    match old intent {
      :make(_, _) => result is not none
      :undo(number, _) => result?.action.gesture == node.replica.to_undo(number)
      :redo(number) => result?.action.gesture == node.replica.to_redo(number)
    }
  }

  claim if result is some(event) {
    (old self).replica(person) is some(before)
      and @replica(person) is some(after)
      and identical(before.after(event.action), some(after))
  }

  :up(node) = edit @machines[person] else return none
  spec before = node
  event = try node.act(intent)
  proof allowed_follows_adds(@all_events, before, event)
  @all_events = proof_only(@all_events + [event])
  prove event.author() == person and is_view_of(@all_events, node.journal, person)
  event
}

pub fn Cluster.split(edit self, people: [Person]) { @network.split(people) }

pub fn Cluster.heal(edit self) { @network.heal() }

pub fn Cluster.reseed(edit self, seed: Int) { @network.reseed(seed) }

pub fn Cluster.set_conditions(edit self, conditions: Conditions) {
  @network.conditions = conditions
}

// Everything but the journal is lost, including messages that the node hadn't sent yet.
pub fn Cluster.crash(edit self, person: Person) {
  claim keeps_journals(old @machines, @machines)

  @machines[person] = :down(take_journal(edit @machines[person]))
}

pub fn Cluster.restart(edit self, person: Person) {
  claim keeps_journals(old @machines, @machines)

  if @machines[person] is :down(_) {
    @machines[person] = :up(Node.recover(person, take_journal(edit @machines[person])))
  }
}

// Moves the journal out of a machine that's about to be replaced, since a copy would be slow.
fn take_journal(edit machine: Machine) -> Journal {
  match replace(edit machine, :down(Journal(0))) {
    :up(node) => node.into_journal()
    :down(journal) => journal
  }
}

spec fn keeps_journals(before: [Machine], after: [Machine]) -> Bool {
  after.size == before.size
    and every person, machine in before { after[person].journal() == machine.journal() }
}

// A journal never loses an event, and stays as it is while its node is down.
spec fn only_adds_events(before: [Machine], after: [Machine]) -> Bool {
  after.size == before.size and every person, machine in before {
    machine.journal().events.is_prefix_of(after[person].journal().events)
      and (machine is :up(_) or identical(after[person], machine))
  }
}

pub fn Cluster.tick(edit self) {
  claim only_adds_events(old @machines, @machines)
  claim @network.now == old @network.now + 1

  is_time_to_gossip = @ticks_until_gossip() == 0
  for edit machine in @machines {
    invariant are_true_to(@machines, @all_events) and carries_only(@network, @all_events)

    :up(node) = edit machine else continue
    if is_time_to_gossip { node.gossip() }
    for envelope in node.take_outbox() { @network.send(envelope) }
  }

  for envelope in @network.tick() {
    invariant are_true_to(@machines, @all_events) and only_adds_events(old @machines, @machines)

    if edit @machines[envelope.to] is :up(node) {
      node.receive(envelope.from, envelope.message, @answering)
    }
  }
}

// Nodes gossip once in the longest round trip, so that they don't ask for what's on its way.
fn Cluster.ticks_until_gossip(self) -> Size {
  (-@network.now).floor_mod(2 * @network.conditions.delay)
}

// Jumps over ticks in which nothing would be sent or received, so a long delay costs nothing.
fn Cluster.skip_quiet_ticks(edit self, at_most: Size) {
  claim @network.now <= old @network.now + at_most

  if @machines.any(machine => machine is :up(node) and node.has_messages_to_send()) { return }
  @network.skip(min(at_most, @ticks_until_gossip()))
}

pub fn Cluster.wait(edit self, ticks: Size) {
  claim only_adds_events(old @machines, @machines)
  claim @network.now == old @network.now + ticks

  end = @network.now + ticks
  while @network.now < end {
    invariant @network.now <= end  // The skip leaves room for the tick.

    @skip_quiet_ticks(end - @network.now - 1)
    @tick()
  }
}

// Lets time pass until more of it would change no board.
pub fn Cluster.settle(edit self) {
  claim only_adds_events(old @machines, @machines)

  // Those who can reach each other then have all of each other's actions, and the same board.
  claim every a in 0..@machines.size {
    every b in 0..a {
      if @machines[a] is :up(first) and @machines[b] is :up(second) and @network.connects(a, b) {
        agree(first, second)
      }
    }
  }

  while not (@network.is_idle() and @is_in_step()) {
    @skip_quiet_ticks(@ticks_until_gossip())
    @tick()
  }

  proof same_progress_same_board(self)
}

// Whether running nodes that can reach each other have all applied the same actions.
fn Cluster.is_in_step(self) -> Bool {
  claim result == every a in 0..@machines.size {
    every b in 0..a { @are_in_step(a, b) }
  }

  for a in 0..@machines.size {
    invariant every i in 0..a {
      every j in 0..i { @are_in_step(i, j) }
    }

    first = @node(a) else continue
    for b in 0..a {
      invariant every j in 0..b { @are_in_step(a, j) }

      second = @node(b) else continue
      if @network.connects(a, b) and first.progress() != second.progress() { return false }
    }
  }

  true
}

spec fn Cluster.are_in_step(self, a: Person, b: Person) -> Bool {
  if @machines[a] is :up(first) and @machines[b] is :up(second) and @network.connects(a, b) {
    first.journal.has_same_progress(second.journal)
  }
}

spec fn agree(a: Node, b: Node) -> Bool {
  a.journal.has_same_events(b.journal) and looks_the_same(a.replica.canvas, b.replica.canvas)
}

// This holds at every moment, whatever has been lost, repeated, reordered or restarted.
pub proof fn same_progress_same_board(cluster: Cluster) {
  claim every a in cluster.machines {
    every b in cluster.machines {
      if a is :up(first) and b is :up(second) and first.journal.has_same_progress(second.journal) {
        agree(first, second)
      }
    }
  }

  prove every a in cluster.machines {
    every b in cluster.machines {
      if a is :up(first) and b is :up(second) and first.journal.has_same_progress(second.journal) {
        agree(first, second)
      }
    }
  } by {
    if a is :up(first) and b is :up(second) {
      progress_decides_board(cluster.all_events, first, second)
    }
  }
}

// After a crash and a restart, the board, the gestures beneath it and both stacks are as they were.
// So is the journal, which is all else that a history is worked out from.
pub fn crash_loses_nothing(before: Cluster, person: Person) -> ProofOnly<Bool> {
  claim result

  node = before.node(person) else return proof_only(true)
  var after = copy before
  after.crash(person)
  after.restart(person)
  proof_only(
    after.machines[person] is :up(restarted)
      and identical(restarted.replica, node.replica)
      and restarted.journal == node.journal
  )
}
