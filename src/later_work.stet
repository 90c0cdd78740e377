// What it means for an undo or a redo to spare later work, and the proofs that they do.
part of canvas

// Whatever a standing gesture later than `id` showed before, it still shows, and whatever it
// deleted stays deleted. On a shape that it changed, only what `id` itself set can change. And
// if `id` is the add that a shape's latest work was done on, none of that shape's values change.
pub spec fn keeps_later_work(before: Canvas, after: Canvas, id: GestureId) -> Bool {
  keeps_later_values(before, after, id)
    and keeps_later_deletions(before, after, id)
    and keeps_other_properties(before, after, id)
    and keeps_shapes_in_use(before, after, id)
}

spec fn keeps_later_values(before: Canvas, after: Canvas, id: GestureId) -> Bool {
  every shape: Text, property: Property {
    if before.visible(shape, property) is some(write)
        and write.by > id
        and not before.withdrawn.has(write.by) {
      after.visible(shape, property) == write
    }
  }
}

spec fn keeps_later_deletions(before: Canvas, after: Canvas, id: GestureId) -> Bool {
  every shape: Text {
    if before.standing(shape, :deletion) is some(deletion)
        and deletion.by > id
        and not before.is_on_board(shape) {
      not after.is_on_board(shape)
    }
  }
}

spec fn keeps_other_properties(before: Canvas, after: Canvas, id: GestureId) -> Bool {
  every shape: Text, property: Property {
    if before.is_on_board(shape)
        and not before.has_no_work_after(shape, id)
        and not before.was_set_by(shape, property, id) {
      after.visible(shape, property) == before.visible(shape, property)
    }
  }
}

spec fn keeps_shapes_in_use(before: Canvas, after: Canvas, id: GestureId) -> Bool {
  every shape: Text, property: Property {
    if before.is_complete()
        and before.latest_work(shape) is some(work)
        and work.by > id
        and work.origin == :edit_of(id) {
      after.visible(shape, property) == before.visible(shape, property)
    }
  }
}

proof fn one_mark_keeps_later_work(before: Canvas, after: Canvas, id: GestureId) {
  require has_same_writes(before, after)
  require every other: GestureId {
    other == id or before.withdrawn.has(other) == after.withdrawn.has(other)
  }

  claim keeps_later_work(before, after, id)

  ledger.has_no_ties(before.ledger)

  // These steps spare the prover a search of over a minute.
  prove every shape: Text, property: Property {
    if before.standing(shape, property) is some(write) and write.by > id {
      after.standing(shape, property) == write
    }
  }

  // A deletion that comes or goes with the mark is earlier than that work.
  prove every shape: Text, property: Property {
    if before.is_on_board(shape)
        and property != :deletion
        and before.standing(shape, property) is some(write)
        and write.by > id {
      after.is_on_board(shape)
    }
  }

  prove every shape: Text {
    if before.latest_work(shape) is some(work) and work.by > id { after.latest_work(shape) == work }
  }

  // What a standing gesture shows isn't a fallback.
  prove every shape: Text, property: Property {
    if before.visible(shape, property) is some(write) and not before.withdrawn.has(write.by) {
      before.standing(shape, property) == write
    }
  }

  prove every shape: Text, property: Property {
    if not before.was_set_by(shape, property, id) {
      after.standing(shape, property) == before.standing(shape, property)
    }
  }

  prove every shape: Text {
    if before.is_on_board(shape) and not before.has_no_work_after(shape, id) {
      after.is_on_board(shape) and after.latest_work(shape) == before.latest_work(shape)
    }
  }

  // An add's own values are found whatever is shelved.
  prove every shape: Text, property: Property, add: GestureId {
    after.ledger.write_of_add(shape, property, add)
      == before.ledger.write_of_add(shape, property, add)
  }

  // The add's values show whether it stands or not.
  prove every shape: Text, property: Property {
    if before.is_complete()
        and before.latest_work(shape) is some(work)
        and work.by > id
        and work.origin == :edit_of(id) {
      after.visible(shape, property) == before.visible(shape, property)
    }
  } by {
    prove after.is_on_board(shape) == before.is_on_board(shape)
    prove after.value_from_base(shape, property) == before.value_from_base(shape, property)
    prove property == :deletion or before.value_from_base(shape, property)?.by == id
  }
}

// A standing change that showed still does, and a deleted shape stays deleted, if that change or
// deletion is later than those of `ids` that touched its shape. The rest may be later still.
pub spec fn keeps_work_after(before: Canvas, after: Canvas, ids: [GestureId]) -> Bool {
  (every shape: Text, property: Property {
    if before.visible(shape, property) is some(write)
        and not before.withdrawn.has(write.by)
        and before.is_later_on(shape, write.by, ids) {
      after.visible(shape, property) == write
    }
  })
    and every shape: Text {
      if before.standing(shape, :deletion) is some(deletion)
          and before.is_later_on(shape, deletion.by, ids)
          and not before.is_on_board(shape) {
        not after.is_on_board(shape)
      }
    }
}

// Whether the gesture is later than each of the others that touched the shape.
spec fn Canvas.is_later_on(self, shape: Text, id: GestureId, others: [GestureId]) -> Bool {
  every property: Property, write: Write {
    if @holds(shape, property, write) and others.has(write.by) { write.by < id }
  }
}

pub spec fn withdraws_just(before: Canvas, after: Canvas, ids: [GestureId]) -> Bool {
  has_same_writes(before, after) and every id: GestureId {
    after.withdrawn.has(id) == (before.withdrawn.has(id) or ids.has(id))
  }
}

pub proof fn many_marks_keep_later_work(before: Canvas, after: Canvas, ids: [GestureId]) {
  require withdraws_just(before, after, ids)
  claim keeps_work_after(before, after, ids)

  ledger.has_no_ties(before.ledger)
  prove every shape: Text, property: Property {
    if before.standing(shape, property) is some(write)
        and before.is_later_on(shape, write.by, ids) {
      after.standing(shape, property) == write
    }
  }

  prove every shape: Text {
    if before.latest_work(shape) is some(work) and before.is_later_on(shape, work.by, ids) {
      after.latest_work(shape) == work
    }
  }

  prove every shape: Text, property: Property {
    if before.visible(shape, property) is some(write) and not before.withdrawn.has(write.by) {
      before.standing(shape, property) == write
    }
  }

  prove every shape: Text, property: Property {
    if before.is_on_board(shape)
        and property != :deletion
        and before.standing(shape, property) is some(write)
        and before.is_later_on(shape, write.by, ids) {
      after.is_on_board(shape) and after.latest_work(shape) == before.latest_work(shape)
    }
  }
}
