// One property of one shape. It keeps every value that it was ever given, since withdrawing a
// gesture uncovers whatever lies beneath.
import ./gestures { GestureId, Value }

pub data Write { by: GestureId, value: Value, is_initial: Bool = false }

pub type Register { pub readonly writes: List<Write> = [] }
  // The writes are in the order of their gestures, whatever order they arrived in.
  claim every j in 0..@writes.size {
    every i in 0..j { @writes[i].by <= @writes[j].by }
  }

pub fn Register.new() -> Register { Register {} }

pub fn Register.add(edit self, write: Write) {
  claim every each: Write {
    @writes.has(each) == (each == write or (old @writes).has(each))
  }

  at = @writes.partition_point(each => each.by <= write.by)
  @writes.insert(at, write)
}

// Returns the latest write whose gesture hasn't been withdrawn.
pub fn Register.standing(self, withdrawn: Set<GestureId>) -> Write? {
  claim if result is some(winner) { @writes.has(winner) and not withdrawn.has(winner.by) }
  claim every write in @writes {
    withdrawn.has(write.by) or (result is some(winner) and write.by <= winner.by)
  }

  @writes.last_where(write => not withdrawn.has(write.by))
}

// Returns the earliest write that isn't withdrawn and is later than the deletion.
pub fn Register.first_to_outlast(self, deletion: Write?, withdrawn: Set<GestureId>) -> Write? {
  claim if result is some(first) {
    @writes.has(first) and not withdrawn.has(first.by) and outlasts(first, deletion)
  }

  claim every write in @writes {
    if not withdrawn.has(write.by) and outlasts(write, deletion) {
      result is some(first) and first.by <= write.by
    }
  }

  @writes.first_where(write => outlasts(write, deletion) and not withdrawn.has(write.by))
}

pub fn outlasts(write: Write, deletion: Write?) -> Bool {
  if deletion is some(deleted) { write.by > deleted.by } else { true }
}

// Returns the value that the shape had last been created with as of a gesture, even if that
// creation is withdrawn.
pub fn Register.initial(self, as_of: GestureId) -> Write? {
  claim if result is some(latest) {
    @writes.has(latest) and latest.is_initial and latest.by <= as_of
  }

  claim every write in @writes {
    if write.is_initial and write.by <= as_of { result is some(latest) and write.by <= latest.by }
  }

  @writes.last_where(write => write.is_initial and write.by <= as_of)
}
