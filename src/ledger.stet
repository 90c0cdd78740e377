// Every gesture that a node knows, with a register for each property to find the latest quickly.
// A withdrawn gesture can be shelved, which takes it out of the registers so that no search has to
// pass over it.
import ./gestures { Change, GestureId, Origin, Property, Value, sets_each_property_once }
import ./register { Register, Source }

pub data Write { by: GestureId, value: Value, origin: Origin }

pub fn Write.is_initial(self) -> Bool { @origin == :initial }

// Returns the gesture that created the shape that this write was made to.
pub fn Write.creation(self) -> GestureId {
  if @origin is :edit_of(creation) { creation } else { @by }
}

pub fn write_of(id: GestureId, change: Change) -> Write {
  Write { by: id, value: change.value, origin: change.origin }
}

// Whether a gesture that makes these changes makes this write.
pub spec fn makes(
  id: GestureId,
  changes: [Change],
  shape: Text,
  property: Property,
  write: Write,
) -> Bool {
  any change in changes {
    change.shape == shape and change.value.property() == property and write == write_of(id, change)
  }
}

// What's kept for each name, to search by.
type Shape {
  registers: [Register; 4] = [Register(), Register(), Register(), Register()],  // By property.
  adds: Register = Register(),  // Just the gestures that gave it its initial position.
  // The latest add that any edit was made on, even an edit that's withdrawn.
  latest_edited: GestureId? = none,
}

pub type Ledger {
  pub readonly gestures: Map<GestureId, Frozen<List<Change>>> = Map(),
  pub readonly shelved: Set<GestureId> = Set(),
  shapes: Map<Text, Shape> = Map(),
}

pub fn Ledger.new() -> Ledger { Ledger {} }

// Whether any gesture, shelved or not, has made this write.
pub spec fn Ledger.holds(self, shape: Text, property: Property, write: Write) -> Bool {
  @gestures.get(write.by) is some(changes) and makes(write.by, changes, shape, property, write)
}

pub fn Ledger.add(edit self, id: GestureId, changes: Frozen<List<Change>>) {
  claim every shape: Text, property: Property, write: Write {
    @holds(shape, property, write)
      == ((old self).holds(shape, property, write) or makes(id, changes, shape, property, write))
  }

  claim identical(@shelved, old @shelved)

  if @gestures.put(id, changes) is not none { panic("a gesture arrives once") }
  enter(edit @shapes, id, changes)
}

fn enter(edit shapes: Map<Text, Shape>, id: GestureId, changes: [Change]) {
  claim sets_each_property_once(changes)

  for at, change in changes {
    edit shape = shapes.get_or_insert_by(change.shape, () => Shape {})
    is_new = shape.registers[Int(change.value.property())].add(Source { by: id, at })
    if not is_new { panic("a gesture sets each property once") }

    if change.origin is :edit_of(creation) {
      shape.latest_edited = max(creation, shape.latest_edited else creation)
    } else if change.value is :position(_) {
      _ = shape.adds.add(Source { by: id, at })
    }
  }
}

pub fn Ledger.shelve(edit self, id: GestureId) {
  claim identical(@gestures, old @gestures)
  claim every other in @shelved { other == id or (old @shelved).has(other) }

  changes = @gestures.get(id) else return
  for change in changes {
    edit shape = @shapes[change.shape]
    shape.registers[Int(change.value.property())].remove(id)
    if change.origin is :initial { shape.adds.remove(id) }
  }

  @shelved.add(id)
}

pub fn Ledger.unshelve(edit self, id: GestureId) {
  claim identical(@gestures, old @gestures)
  claim every other in @shelved { other != id and (old @shelved).has(other) }

  if @shelved.swap_remove(id) { enter(edit @shapes, id, @gestures[id]) }
}

// Returns the latest write to the property whose gesture hasn't been withdrawn.
pub fn Ledger.standing(self, shape: Text, property: Property, withdrawn: Set<GestureId>) -> Write? {
  proved require every id in @shelved { withdrawn.has(id) }
  claim if result is some(winner) {
    @holds(shape, property, winner) and not withdrawn.has(winner.by)
  }

  claim every write: Write {
    if @holds(shape, property, write) and not withdrawn.has(write.by) {
      result is some(winner) and write.by <= winner.by
    }
  }

  source = try (try @shapes.get(shape)).registers[Int(property)].standing(withdrawn)
  write_of(source.by, @gestures[source.by][source.at])
}

// Returns the latest add of this name that hasn't been withdrawn.
pub fn Ledger.standing_add(self, shape: Text, withdrawn: Set<GestureId>) -> GestureId? {
  proved require every id in @shelved { withdrawn.has(id) }
  claim if result is some(add) {
    not withdrawn.has(add) and any write: Write {
      @holds(shape, :position, write) and write.is_initial() and write.by == add
    }
  }

  claim every write: Write {
    if @holds(shape, :position, write) and write.is_initial() and not withdrawn.has(write.by) {
      result is some(add) and write.by <= add
    }
  }

  (try @shapes.get(shape)).adds.standing(withdrawn)?.by
}

// Returns the value that this gesture created the shape with, even if it's withdrawn.
pub fn Ledger.initial(self, shape: Text, property: Property, creation: GestureId) -> Write? {
  claim every write: Write {
    (result == write)
      == (@holds(shape, property, write) and write.is_initial() and write.by == creation)
  }

  change = try (try @gestures.get(creation)).first_where(
    each => each.shape == shape and each.value.property() == property and each.origin == :initial
  )
  write_of(creation, change)
}

// Returns the latest add that any edit of the shape was made on, even an edit that's withdrawn.
pub fn Ledger.latest_edited(self, shape: Text) -> GestureId? {
  claim every property: Property, write: Write {
    if @holds(shape, property, write) and write.origin is :edit_of(creation) {
      result is some(latest) and creation <= latest
    }
  }

  (try @shapes.get(shape)).latest_edited
}

pub fn Ledger.name_count(self) -> Size { @shapes.size }

// Returns the name of every shape that has ever been created, in order.
pub fn Ledger.names(self) -> List<Text> {
  claim every shape: Text, write: Write {
    if @holds(shape, :position, write) { result.has(shape) }
  }

  @shapes.keys().sorted()
}
