// One property of one shape. It keeps every value that it was ever given, since withdrawing a
// gesture uncovers whatever lies beneath.
import ./gestures { GestureId, Value }

pub data Write { by: GestureId, value: Value, is_initial: Bool = false }

pub type Register { pub readonly writes: List<Write> = [] }
  // The writes are in the order of their gestures, whatever order they arrived in.
  claim every j in 0..@writes.size {
    every i in 0..j { @writes[i].by <= @writes[j].by }
  }

pub fn Register.new() -> Register { Register {} }

pub fn Register.add(edit self, write: Write) {
  claim every each: Write {
    @writes.has(each) == (each == write or (old @writes).has(each))
  }

  at = @writes.partition_point(each => each.by <= write.by)
  @writes.insert(at, write)
}

// Returns the latest write whose gesture hasn't been withdrawn.
pub fn Register.standing(self, withdrawn: Set<GestureId>) -> Write? {
  claim if result is some(winner) { @writes.has(winner) and not withdrawn.has(winner.by) }
  claim every write in @writes {
    withdrawn.has(write.by) or (result is some(winner) and write.by <= winner.by)
  }

  @writes.last_where(write => not withdrawn.has(write.by))
}

// Returns the value that the shape was last created with, even if that gesture is withdrawn.
pub fn Register.initial(self) -> Write? {
  claim if result is some(latest) { @writes.has(latest) and latest.is_initial }
  claim every write in @writes {
    not write.is_initial or (result is some(latest) and write.by <= latest.by)
  }

  @writes.last_where(write => write.is_initial)
}
