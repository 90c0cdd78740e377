// One property of one shape. It keeps every value that it was ever given, since withdrawing a
// gesture uncovers whatever lies beneath.
import ./gestures { GestureId, Origin, Value }

pub data Write { by: GestureId, value: Value, origin: Origin }

pub fn Write.is_initial(self) -> Bool { @origin == :initial }

// Returns the gesture that created the shape that this write was made to.
pub fn Write.creation(self) -> GestureId {
  if @origin is :edit_of(creation) { creation } else { @by }
}

pub type Register { pub readonly writes: List<Write> = [] }
  // The writes are in the order of their gestures, whatever order they arrived in.
  claim every j in 0..@writes.size {
    every i in 0..j { @writes[i].by <= @writes[j].by }
  }

pub fn Register.new() -> Register { Register {} }

pub fn Register.add(edit self, take write: Write) {
  claim every each: Write {
    @writes.has(each) == (each == old write or (old @writes).has(each))
  }

  // Most writes arrive in order, and need no search.
  if @writes.last() is some(last) and last.by > write.by {
    at = @writes.partition_point(each => each.by <= write.by)
    @writes.insert(at, write)
  } else {
    @writes.push(write)
  }
}

// Returns the latest write whose gesture hasn't been withdrawn.
pub fn Register.standing(self, withdrawn: Set<GestureId>) -> Write? {
  claim if result is some(winner) { @writes.has(winner) and not withdrawn.has(winner.by) }
  claim every write in @writes {
    withdrawn.has(write.by) or (result is some(winner) and write.by <= winner.by)
  }

  @writes.last_where(write => not withdrawn.has(write.by))
}

pub fn outlasts(write: Write, deletion: Write?) -> Bool {
  if deletion is some(deleted) { write.by > deleted.by } else { true }
}

// Returns the value that this gesture created the shape with, even if it's withdrawn.
pub fn Register.initial(self, creation: GestureId) -> Write? {
  claim if result is some(found) {
    @writes.has(found) and found.is_initial() and found.by == creation
  }

  claim every write in @writes {
    if write.is_initial() and write.by == creation { result is not none }
  }

  @writes.last_where(write => write.is_initial() and write.by == creation)
}
