// Every gesture that a node knows, with a register for each property to find the latest quickly.
// A withdrawn gesture can be shelved, which takes it out of the registers so that no search has to
// pass over it.
import ./gestures { Change, GestureId, Origin, Property, Value, sets_each_property_once }
import ./register { Register, Source }

pub data Write { by: GestureId, value: Value, origin: Origin }

pub fn Write.is_from_add(self) -> Bool { @origin == :add }

// Returns the add that this write comes from, or that it was made on.
pub fn Write.add_id(self) -> GestureId {
  if @origin is :edit_of(add) { add } else { @by }
}

pub fn write_of(id: GestureId, change: Change) -> Write {
  Write { by: id, value: change.value, origin: change.origin }
}

// Whether a gesture that makes these changes makes this write.
pub spec fn makes(
  id: GestureId,
  changes: [Change],
  shape: Text,
  property: Property,
  write: Write,
) -> Bool {
  any change in changes {
    change.shape == shape and change.value.property() == property and write == write_of(id, change)
  }
}

// What a register lists of its shape: the changes to one property, or the adds. An add is listed by
// the position that it gave the shape.
pub type Topic = changes_to(Property) | adds

fn Topic.slot(self) -> Size {
  match self {
    :changes_to(property) => Int(property)
    :adds => 4
  }
}

// What's kept for each name, to search by.
type Shape {
  // There's one for each topic, in its slot.
  registers: [Register; 5] = [Register(), Register(), Register(), Register(), Register()],
  // The latest add that any edit was made on, even an edit that's withdrawn.
  latest_edited: GestureId? = none,
}

pub type Ledger {
  gestures: Map<GestureId, Frozen<List<Change>>> = Map(),
  pub readonly shelved: Set<GestureId> = Set(),
  shapes: Map<Text, Shape> = Map(),
}
  claim every _, changes in @gestures { sets_each_property_once(changes) }
  // The registers list only real changes, and all of those that aren't shelved.
  claim lists_only(@shapes, @gestures) and lists_all(@shapes, @gestures, @shelved)

pub fn Ledger.new() -> Ledger { Ledger {} }

// Whether any gesture, shelved or not, has made this write.
pub spec fn Ledger.holds(self, shape: Text, property: Property, write: Write) -> Bool {
  opaque
  @gestures.get(write.by) is some(changes) and makes(write.by, changes, shape, property, write)
}

// The same, of a write that belongs to the topic.
pub spec fn Ledger.holds_about(self, shape: Text, topic: Topic, write: Write) -> Bool {
  match topic {
    :changes_to(property) => @holds(shape, property, write)
    :adds => @holds(shape, :position, write) and write.is_from_add()
  }
}

pub spec fn Ledger.has_same_writes(self, other: Ledger) -> Bool {
  every shape: Text, property: Property, write: Write {
    @holds(shape, property, write) == other.holds(shape, property, write)
  }
}

pub fn Ledger.record(edit self, id: GestureId, changes: Frozen<List<Change>>) {
  claim every shape: Text, property: Property, write: Write {
    @holds(shape, property, write)
      == ((old self).holds(shape, property, write) or makes(id, changes, shape, property, write))
  }

  claim identical(@shelved, old @shelved)

  if @gestures.put(id, changes) is not none { panic("a gesture arrives once") }
  enter(edit @shapes, id, changes)
}

// Lists each of the gesture's changes in its registers.
fn enter(edit shapes: Map<Text, Shape>, id: GestureId, changes: [Change]) {
  claim sets_each_property_once(changes) and has_entered(old shapes, shapes, id, changes)

  for at, change in changes {
    // A second change to a property would have panicked.
    invariant sets_each_property_once(changes[..at])
    invariant has_entered(old shapes, shapes, id, changes[..at])

    enter_change(edit shapes, Source { by: id, at }, change)
  }
}

fn enter_change(edit shapes: Map<Text, Shape>, source: Source, change: Change) {
  claim listed(old shapes, change.shape, :changes_to(change.value.property()), source.by) is none
  claim knows_of(shapes, change)
  claim every other: Change {
    if knows_of(old shapes, other) { knows_of(shapes, other) }
  }

  claim every name: Text, topic: Topic, id: GestureId {
    listed(shapes, name, topic, id)
      == if belongs_in(change, name, topic) and id == source.by {
        source.at
      } else {
        listed(old shapes, name, topic, id)
      }
  }

  edit shape = shapes.get_or_insert_by(change.shape, () => Shape {})
  is_new = shape.registers[Topic.changes_to(change.value.property()).slot()].add(source)
  if not is_new { panic("a gesture sets each property once") }

  if change.origin is :edit_of(add) {
    shape.latest_edited = max(add, shape.latest_edited else add)
  } else if change.value is :position(_) {
    _ = shape.registers[Topic.adds.slot()].add(source)
  }
}

pub fn Ledger.shelve(edit self, id: GestureId) {
  claim @has_same_writes(old self)
  claim every other in @shelved { other == id or (old @shelved).has(other) }

  changes = @gestures.get(id) else return
  @shelved.add(id)
  for change in changes {
    invariant lists_only(@shapes, @gestures) and lists_all(@shapes, @gestures, @shelved)

    remove_change(edit @shapes, id, change)
  }
}

fn remove_change(edit shapes: Map<Text, Shape>, id: GestureId, change: Change) {
  claim every other: Change {
    if knows_of(old shapes, other) { knows_of(shapes, other) }
  }

  claim every name: Text, topic: Topic, other: GestureId {
    listed(shapes, name, topic, other) == listed(old shapes, name, topic, other)
      or (other == id and listed(shapes, name, topic, other) is none)
  }

  edit shape = shapes[change.shape]
  shape.registers[Topic.changes_to(change.value.property()).slot()].remove(id)
  if change.origin is :add { shape.registers[Topic.adds.slot()].remove(id) }
}

pub fn Ledger.unshelve(edit self, id: GestureId) {
  claim @has_same_writes(old self)
  claim every other in @shelved { other != id and (old @shelved).has(other) }

  if @shelved.swap_remove(id) { enter(edit @shapes, id, @gestures[id]) }
}

// Returns the latest write on the topic whose gesture hasn't been withdrawn. It's inline because
// every move searches several times for each shape, and most callers' topics are constants.
pub inline fn Ledger.standing(
  self,
  shape: Text,
  topic: Topic,
  withdrawn: Set<GestureId>,
) -> Write? {
  proved require every id in @shelved { withdrawn.has(id) }
  claim never panics
  claim if result is some(winner) {
    @holds_about(shape, topic, winner) and not withdrawn.has(winner.by)
  }

  claim every write: Write {
    if @holds_about(shape, topic, write) and not withdrawn.has(write.by) {
      result is some(winner) and write.by <= winner.by
    }
  }

  source = try (try @shapes.get(shape)).registers[topic.slot()].standing(withdrawn)
  write_of(source.by, @gestures[source.by][source.at])
}

// Returns the value that this add gave the property, even if it's withdrawn.
pub fn Ledger.write_of_add(self, shape: Text, property: Property, add: GestureId) -> Write? {
  claim every write: Write {
    (result == write)
      == (@holds(shape, property, write) and write.is_from_add() and write.by == add)
  }

  change = try (try @gestures.get(add)).first_where(
    each => each.shape == shape and each.value.property() == property and each.origin == :add
  )
  write_of(add, change)
}

// Returns the latest add that any edit of the shape was made on, even an edit that's withdrawn.
pub fn Ledger.latest_edited(self, shape: Text) -> GestureId? {
  claim every property: Property, write: Write {
    if @holds(shape, property, write) and write.origin is :edit_of(add) {
      result is some(latest) and add <= latest
    }
  }

  (try @shapes.get(shape)).latest_edited
}

// Returns no changes for a gesture that hasn't arrived.
pub fn Ledger.changes_of(self, id: GestureId) -> [Change] {
  claim every shape: Text, property: Property, write: Write {
    if @holds(shape, property, write) and write.by == id {
      any change in result { change.shape == shape }
    }
  }

  (@gestures.get(id) else return []).value
}

pub fn Ledger.name_count(self) -> Size { @shapes.size }

// Returns the name of every shape that has ever been added, in order.
pub fn Ledger.names(self) -> List<Text> {
  claim every shape: Text, property: Property, write: Write {
    if @holds(shape, property, write) { result.has(shape) }
  }

  @shapes.keys().sorted()
}

// The index that a register gives for this gesture's change, if it lists the gesture.
spec fn listed(shapes: Map<Text, Shape>, name: Text, topic: Topic, id: GestureId) -> Size? {
  (try shapes.get(name)).registers[topic.slot()].index_of(id)
}

// Whether the change is one that this register of this shape should list.
spec fn belongs_in(change: Change, name: Text, topic: Topic) -> Bool {
  change.shape == name and match topic {
    :changes_to(property) => change.value.property() == property
    :adds => change.origin is :add and change.value is :position(_)
  }
}

spec fn lists_only(
  shapes: Map<Text, Shape>,
  gestures: Map<GestureId, Frozen<List<Change>>>,
) -> Bool {
  every name: Text, topic: Topic, id: GestureId {
    if listed(shapes, name, topic, id) is some(at) {
      gestures.get(id) is some(changes)
        and at < changes.size
        and belongs_in(changes[at], name, topic)
    }
  }
}

spec fn lists_all(
  shapes: Map<Text, Shape>,
  gestures: Map<GestureId, Frozen<List<Change>>>,
  shelved: Set<GestureId>,
) -> Bool {
  every id, changes in gestures {
    every change in changes {
      knows_of(shapes, change) and (shelved.has(id) or lists(shapes, id, change))
    }
  }
}

// What's kept of a change even while it's shelved.
spec fn knows_of(shapes: Map<Text, Shape>, change: Change) -> Bool {
  shapes.get(change.shape) is some(shape)
    and if change.origin is :edit_of(add) { shape.latest_edited is some(latest) and add <= latest }
}

spec fn lists(shapes: Map<Text, Shape>, id: GestureId, change: Change) -> Bool {
  every topic: Topic {
    if belongs_in(change, change.shape, topic) {
      listed(shapes, change.shape, topic, id) is not none
    }
  }
}

// These changes are listed now, and so is all that was before, and nothing else.
spec fn has_entered(
  before: Map<Text, Shape>,
  after: Map<Text, Shape>,
  id: GestureId,
  changes: [Change],
) -> Bool {
  (every change in changes { knows_of(after, change) and lists(after, id, change) })
    and (every change: Change {
      if knows_of(before, change) { knows_of(after, change) }
    })
    and every name: Text, topic: Topic, other: GestureId {
      listed(after, name, topic, other) == listed(before, name, topic, other)
        or (other == id
          and listed(after, name, topic, id) is some(at)
          and at < changes.size
          and belongs_in(changes[at], name, topic))
    }
}

// No gesture has given a property two values.
pub proof fn has_no_ties(ledger: Ledger) {
  claim every shape: Text, property: Property, first: Write, second: Write {
    if ledger.holds(shape, property, first)
        and ledger.holds(shape, property, second)
        and first.by == second.by {
      first == second
    }
  }
}
