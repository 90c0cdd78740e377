// What it means for two boards to look the same, and the proofs of when they do.
part of canvas

// They have the same shapes, with the same values from the same gestures, and the same deletions.
pub spec fn looks_the_same(a: Canvas, b: Canvas) -> Bool {
  every shape: Text, property: Property {
    a.is_on_board(shape) == b.is_on_board(shape)
      and a.visible(shape, property) == b.visible(shape, property)
      and a.standing(shape, :deletion) == b.standing(shape, :deletion)
  }
}

// No write has been gained or lost, whatever has been withdrawn or restored.
pub spec fn has_same_writes(a: Canvas, b: Canvas) -> Bool { a.ledger.has_same_writes(b.ledger) }

// The two have the very same writes, and have withdrawn the same gestures in whatever order.
pub spec fn has_same_gestures(a: Canvas, b: Canvas) -> Bool {
  has_same_writes(a, b) and every id: GestureId { a.withdrawn.has(id) == b.withdrawn.has(id) }
}

pub proof fn same_gestures_look_the_same(a: Canvas, b: Canvas) {
  require has_same_gestures(a, b)
  claim looks_the_same(a, b)

  ledger.has_no_ties(a.ledger)
  prove every shape: Text, property: Property {
    a.standing(shape, property) == b.standing(shape, property)
  }

  prove every shape: Text { a.is_on_board(shape) == b.is_on_board(shape) }
  prove every shape: Text { a.latest_work(shape) == b.latest_work(shape) }
}

// Recording, withdrawing or restoring a gesture changes nothing on shapes that it doesn't touch.
pub proof fn other_shapes_look_the_same(before: Canvas, after: Canvas, id: GestureId, shape: Text) {
  require every property: Property, write: Write {
    before.holds(shape, property, write) == after.holds(shape, property, write)
  }

  require every other: GestureId {
    other == id or before.withdrawn.has(other) == after.withdrawn.has(other)
  }

  require not after.touches(id, shape)
  claim every property: Property {
    before.visible(shape, property) == after.visible(shape, property)
  }

  ledger.has_no_ties(before.ledger)
  prove every property: Property {
    before.standing(shape, property) == after.standing(shape, property)
  }

  prove before.is_on_board(shape) == after.is_on_board(shape)
  prove before.latest_work(shape) == after.latest_work(shape)
}

// New gestures that have all been undone leave the board as it was before them.
pub proof fn undone_gestures_leave_no_trace(before: Canvas, after: Canvas, clock: Int) {
  require before.is_complete()
  require every shape: Text, property: Property, write: Write {
    before.stands(shape, property, write) == after.stands(shape, property, write)
      and before.holds(shape, property, write)
        == (after.holds(shape, property, write) and write.by.time <= clock)
  }

  claim looks_the_same(before, after)

  ledger.has_no_ties(after.ledger)
  prove every shape: Text, property: Property {
    before.standing(shape, property) == after.standing(shape, property)
  }

  prove every shape: Text { before.is_on_board(shape) == after.is_on_board(shape) }
  prove every shape: Text { before.latest_work(shape) == after.latest_work(shape) }
}
