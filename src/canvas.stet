// Works out what is visible from the gestures that a node knows, some of which are withdrawn.
// The answer doesn't depend on the order in which the gestures arrived.
import ./gestures { Change, GestureId, Property, creates, sets_each_property_once }
import ./ledger { Ledger, Write, makes }

// This many withdrawn gestures may stay unshelved, so that going back and forth over a few large
// ones costs nothing.
const max_lingering = 8

pub type Canvas {
  ledger: Ledger = Ledger(),
  pub readonly withdrawn: Set<GestureId> = Set(),
  lingering: Set<GestureId> = Set(),  // Those that are withdrawn, and not yet shelved.
}
  claim every id in @ledger.shelved { @withdrawn.has(id) }
  claim every id in @lingering { @withdrawn.has(id) }

pub fn Canvas.new() -> Canvas { Canvas {} }

// Whether any gesture, withdrawn or not, has made this write.
pub spec fn Canvas.holds(self, shape: Text, property: Property, write: Write) -> Bool {
  @ledger.holds(shape, property, write)
}

// Whether a gesture that isn't withdrawn has made this write.
pub spec fn Canvas.stands(self, shape: Text, property: Property, write: Write) -> Bool {
  @holds(shape, property, write) and not @withdrawn.has(write.by)
}

pub fn Canvas.add(edit self, id: GestureId, changes: Frozen<List<Change>>) {
  // All of a gesture's changes are added, and no other write is added or lost.
  claim every shape: Text, property: Property, write: Write {
    @holds(shape, property, write)
      == ((old self).holds(shape, property, write) or makes(id, changes, shape, property, write))
  }

  claim identical(@withdrawn, old @withdrawn)

  // Shelving takes time for each change, so it waits for a new gesture. A redo may come first.
  if @lingering.size > max_lingering {
    for undone in replace(edit @lingering, Set()) { @ledger.shelve(undone) }
  }

  @ledger.add(id, changes)
}

pub fn Canvas.withdraw(edit self, id: GestureId) {
  claim keeps_later_work(old self, self, id)

  // No part of the gesture is left standing, on any shape.
  claim every shape: Text, property: Property {
    if @standing(shape, property) is some(write) { write.by != id }
  }

  @withdrawn.add(id)
  @lingering.add(id)
  proof one_mark_keeps_later_work(old self, self, id)
}

pub fn Canvas.restore(edit self, id: GestureId) {
  claim keeps_later_work(old self, self, id)

  _ = @withdrawn.swap_remove(id)
  _ = @lingering.swap_remove(id)
  @ledger.unshelve(id)
  proof one_mark_keeps_later_work(old self, self, id)
}

// Whatever a standing gesture later than `id` showed before, it still shows, and whatever it
// deleted stays deleted. On a shape that it changed, only what `id` itself set can change. And
// if `id` is the add that a shape's latest work was done on, none of that shape's values change.
pub spec fn keeps_later_work(before: Canvas, after: Canvas, id: GestureId) -> Bool {
  keeps_later_values(before, after, id)
    and keeps_later_deletions(before, after, id)
    and keeps_other_properties(before, after, id)
    and keeps_shapes_in_use(before, after, id)
}

spec fn keeps_later_values(before: Canvas, after: Canvas, id: GestureId) -> Bool {
  every shape: Text, property: Property {
    if before.visible(shape, property) is some(write)
        and write.by > id
        and not before.withdrawn.has(write.by) {
      after.visible(shape, property) == write
    }
  }
}

spec fn keeps_later_deletions(before: Canvas, after: Canvas, id: GestureId) -> Bool {
  every shape: Text {
    if before.standing(shape, :deletion) is some(deletion)
        and deletion.by > id
        and not before.is_on_board(shape) {
      not after.is_on_board(shape)
    }
  }
}

spec fn keeps_other_properties(before: Canvas, after: Canvas, id: GestureId) -> Bool {
  every shape: Text, property: Property {
    if before.is_on_board(shape)
        and not before.has_no_work_after(shape, id)
        and not before.was_set_by(shape, property, id) {
      after.visible(shape, property) == before.visible(shape, property)
    }
  }
}

spec fn keeps_shapes_in_use(before: Canvas, after: Canvas, id: GestureId) -> Bool {
  every shape: Text, property: Property {
    if before.is_complete()
        and before.latest_work(shape) is some(work)
        and work.by > id
        and work.origin == :edit_of(id) {
      after.visible(shape, property) == before.visible(shape, property)
    }
  }
}

spec fn Canvas.was_set_by(self, shape: Text, property: Property, id: GestureId) -> Bool {
  any write: Write { @holds(shape, property, write) and write.by == id }
}

proof fn one_mark_keeps_later_work(before: Canvas, after: Canvas, id: GestureId) {
  require has_same_writes(before, after)
  require every other: GestureId {
    other == id or before.withdrawn.has(other) == after.withdrawn.has(other)
  }

  claim keeps_later_work(before, after, id)

  ledger.has_no_ties(before.ledger)

  // These steps spare the prover a search of over a minute.
  prove every shape: Text, property: Property {
    if before.standing(shape, property) is some(write) and write.by > id {
      after.standing(shape, property) == write
    }
  }

  // A deletion that comes or goes with the mark is earlier than that work.
  prove every shape: Text, property: Property {
    if before.is_on_board(shape)
        and property != :deletion
        and before.standing(shape, property) is some(write)
        and write.by > id {
      after.is_on_board(shape)
    }
  }

  prove every shape: Text {
    if before.latest_work(shape) is some(work) and work.by > id { after.latest_work(shape) == work }
  }

  // What a standing gesture shows isn't a fallback.
  prove every shape: Text, property: Property {
    if before.visible(shape, property) is some(write) and not before.withdrawn.has(write.by) {
      before.standing(shape, property) == write
    }
  }

  prove every shape: Text, property: Property {
    if not before.was_set_by(shape, property, id) {
      after.standing(shape, property) == before.standing(shape, property)
    }
  }

  prove every shape: Text {
    if before.is_on_board(shape) and not before.has_no_work_after(shape, id) {
      after.is_on_board(shape) and after.latest_work(shape) == before.latest_work(shape)
    }
  }

  // An add's own values are found whatever is shelved.
  prove every shape: Text, property: Property, creation: GestureId {
    after.ledger.initial(shape, property, creation)
      == before.ledger.initial(shape, property, creation)
  }

  // The add's values show whether it stands or not.
  prove every shape: Text, property: Property {
    if before.is_complete()
        and before.latest_work(shape) is some(work)
        and work.by > id
        and work.origin == :edit_of(id) {
      after.visible(shape, property) == before.visible(shape, property)
    }
  } by {
    prove after.is_on_board(shape) == before.is_on_board(shape)
    prove after.value_as_created(shape, property) == before.value_as_created(shape, property)
    prove property == :deletion or before.value_as_created(shape, property)?.by == id
  }
}

// A standing change that showed still does, and a deleted shape stays deleted, if that change or
// deletion is later than those of `ids` that touched its shape. The rest may be later still.
pub spec fn keeps_work_after(before: Canvas, after: Canvas, ids: [GestureId]) -> Bool {
  (every shape: Text, property: Property {
    if before.visible(shape, property) is some(write)
        and not before.withdrawn.has(write.by)
        and before.is_later_on(shape, write.by, ids) {
      after.visible(shape, property) == write
    }
  })
    and every shape: Text {
      if before.standing(shape, :deletion) is some(deletion)
          and before.is_later_on(shape, deletion.by, ids)
          and not before.is_on_board(shape) {
        not after.is_on_board(shape)
      }
    }
}

// Whether the gesture is later than each of the others that touched the shape.
spec fn Canvas.is_later_on(self, shape: Text, id: GestureId, others: [GestureId]) -> Bool {
  every property: Property, write: Write {
    if @holds(shape, property, write) and others.has(write.by) { write.by < id }
  }
}

pub spec fn withdraws_just(before: Canvas, after: Canvas, ids: [GestureId]) -> Bool {
  has_same_writes(before, after) and every id: GestureId {
    after.withdrawn.has(id) == (before.withdrawn.has(id) or ids.has(id))
  }
}

pub proof fn many_marks_keep_later_work(before: Canvas, after: Canvas, ids: [GestureId]) {
  require withdraws_just(before, after, ids)
  claim keeps_work_after(before, after, ids)

  ledger.has_no_ties(before.ledger)
  prove every shape: Text, property: Property {
    if before.standing(shape, property) is some(write)
        and before.is_later_on(shape, write.by, ids) {
      after.standing(shape, property) == write
    }
  }

  prove every shape: Text {
    if before.latest_work(shape) is some(work) and before.is_later_on(shape, work.by, ids) {
      after.latest_work(shape) == work
    }
  }

  prove every shape: Text, property: Property {
    if before.visible(shape, property) is some(write) and not before.withdrawn.has(write.by) {
      before.standing(shape, property) == write
    }
  }

  prove every shape: Text, property: Property {
    if before.is_on_board(shape)
        and property != :deletion
        and before.standing(shape, property) is some(write)
        and before.is_later_on(shape, write.by, ids) {
      after.is_on_board(shape) and after.latest_work(shape) == before.latest_work(shape)
    }
  }
}

// Returns the latest write to the property that isn't withdrawn, even if the shape is deleted.
pub fn Canvas.standing(self, shape: Text, property: Property) -> Write? {
  claim if result is some(winner) { @stands(shape, property, winner) }
  claim every write: Write {
    if @stands(shape, property, write) { result is some(winner) and write.by <= winner.by }
  }

  @ledger.standing(shape, property, @withdrawn)
}

// A shape is on the board if the latest standing gesture that touched it didn't delete it. So
// neither undoing its creation nor redoing its deletion takes it from under someone's later work.
pub fn Canvas.is_on_board(self, shape: Text) -> Bool {
  // Only a deletion that's at least as late can hide someone's standing work.
  claim every property: Property {
    if property != :deletion and @standing(shape, property) is some(write) {
      result or (@standing(shape, :deletion) is some(deleted) and deleted.by >= write.by)
    }
  }

  // It's off the board if its latest standing gesture deleted it, or if none on it stands.
  claim every deletion: Write {
    if @stands(shape, :deletion, deletion) and @has_no_work_after(shape, deletion.by) { not result }
  }

  claim if result {
    any property: Property, write: Write {
      property != :deletion and @stands(shape, property, write)
    }
  }

  deletion = @standing(shape, :deletion)
  (@standing(shape, :position) is some(position) and outlasts(position, deletion))
    or (@standing(shape, :color) is some(color) and outlasts(color, deletion))
    or (@standing(shape, :group) is some(group) and outlasts(group, deletion))
}

spec fn Canvas.has_no_work_after(self, shape: Text, id: GestureId) -> Bool {
  every property: Property, write: Write {
    if property != :deletion and @stands(shape, property, write) { write.by <= id }
  }
}

// Returns the latest standing change to the shape's position, color or group.
fn Canvas.latest_work(self, shape: Text) -> Write? {
  claim if result is some(work) {
    @has_no_work_after(shape, work.by)
      and any property: Property { property != :deletion and @stands(shape, property, work) }
  }

  claim if @is_on_board(shape) { result is not none }

  later_of(
    @standing(shape, :position),
    later_of(@standing(shape, :color), @standing(shape, :group)),
  )
}

fn outlasts(write: Write, deletion: Write?) -> Bool {
  if deletion is some(deleted) { write.by > deleted.by } else { true }
}

fn later_of(take a: Write?, take b: Write?) -> Write? {
  if a is some(write) and outlasts(write, b) { a } else { b }
}

// Returns the gesture that created the shape as this board shows it, for an edit to record.
pub fn Canvas.creation(self, shape: Text) -> GestureId? {
  claim if @is_on_board(shape) and @is_complete() {
    result is some(creation) and @was_created(shape, creation)
  }

  // It's the later of the latest standing add and the one that the latest work was done on.
  claim every add: GestureId {
    if @has_standing_add(shape, add) { result is some(creation) and add <= creation }
  }

  claim if @is_complete() and @latest_work(shape) is some(work) {
    result is some(creation)
      and work.creation() <= creation
      and (creation == work.creation() or @has_standing_add(shape, creation))
  }

  // If the board still shows any value that an add gave the shape, it's that add.
  claim every property: Property {
    if @is_complete() and @visible(shape, property) is some(write) and write.is_initial() {
      result == write.by
    }
  }

  // Most shapes were never edited on any later add, and need no search for their latest work.
  standing_add = @ledger.standing_add(shape, @withdrawn)
  if standing_add is some(add) and not @may_be_covered(shape, add) { return add.by }

  worked_on = try @latest_work(shape)?.creation()
  max(worked_on, standing_add?.by else worked_on)
}

spec fn Canvas.has_standing_add(self, shape: Text, add: GestureId) -> Bool {
  any write: Write {
    @stands(shape, :position, write) and write.is_initial() and write.by == add
  }
}

// Whether the write is older than the creation that the shape's latest standing work was done on.
spec fn Canvas.is_covered(self, shape: Text, write: Write) -> Bool {
  @latest_work(shape) is some(work) and write.by < work.creation()
}

// A quick test that rules out `is_covered` for most writes, without searching for the latest work.
fn Canvas.may_be_covered(self, shape: Text, write: Write) -> Bool {
  @ledger.latest_edited(shape) is some(creation) and creation > write.by
}

// Returns the write that the board shows for a property. That's the latest that stands, except that
// the creation that the latest standing work was done on covers all before it, even once withdrawn.
pub fn Canvas.visible(self, shape: Text, property: Property) -> Write? {
  // The gesture that's named did set this value, and only a creation shows once it's withdrawn.
  claim if result is some(write) {
    @holds(shape, property, write) and (write.is_initial() or not @withdrawn.has(write.by))
  }

  claim if property != :deletion
      and @is_on_board(shape)
      and @standing(shape, property) is some(write)
      and not @is_covered(shape, write) {
    result == write
  }

  // With no change to it standing, the property comes from the creation that was last worked on.
  claim if @standing(shape, property) is none and result is some(write) {
    write.is_initial() and @latest_work(shape)?.creation() == write.by
  }

  // So it does if the change that stands is older than that creation.
  claim if @is_complete()
      and @standing(shape, property) is some(older)
      and @is_covered(shape, older)
      and result is some(write) {
    write.is_initial() and @latest_work(shape)?.creation() == write.by
  }

  // The shortcuts below never change the answer.
  claim if property != :deletion and @is_on_board(shape) {
    result == later_of(@value_as_created(shape, property), @standing(shape, property))
  }

  claim if property == :deletion or not @is_on_board(shape) { result is none }
  claim if property != :deletion and @is_on_board(shape) and @is_complete() {
    result is some(write) and write.value.property() == property
  }

  if property == :deletion { return none }
  (standing, deletion) = (@standing(shape, property), @standing(shape, :deletion))

  if standing is some(write) and outlasts(write, deletion) and not @may_be_covered(shape, write) {
    // This step and the next spare the prover a long search.
    prove if @value_as_created(shape, property) is some(created) { created.by <= write.by }
    return write
  }

  work = try @latest_work(shape)
  if not outlasts(work, deletion) { return none }

  prove @value_as_created(shape, property) == @ledger.initial(shape, property, work.creation())
  if standing is some(write) and write.by >= work.creation() { return write }
  @ledger.initial(shape, property, work.creation()) else standing
}

spec fn Canvas.value_as_created(self, shape: Text, property: Property) -> Write? {
  @ledger.initial(shape, property, try @latest_work(shape)?.creation())
}

// Returns the name of every shape that has ever been created, in order.
pub fn Canvas.names(self) -> List<Text> {
  claim every shape: Text, property: Property, write: Write {
    if @holds(shape, property, write) { result.has(shape) }
  }

  @ledger.names()
}

pub fn Canvas.name_count(self) -> Size { @ledger.name_count() }

// Returns no changes for a gesture that hasn't arrived.
pub fn Canvas.changes_of(self, id: GestureId) -> [Change] {
  claim every shape: Text {
    if @touches(id, shape) {
      any change in result { change.shape == shape }
    }
  }

  @ledger.changes_of(id)
}

pub spec fn Canvas.touches(self, id: GestureId, shape: Text) -> Bool {
  any property: Property { @was_set_by(shape, property, id) }
}

// The creation that each write was made to is here, with all of its properties.
pub spec fn Canvas.is_complete(self) -> Bool {
  every shape: Text, property: Property, write: Write {
    if @holds(shape, property, write) { @was_created(shape, write.creation()) }
  }
}

pub spec fn Canvas.was_created(self, shape: Text, creation: GestureId) -> Bool {
  every property: Property {
    property == :deletion or any write: Write {
      @holds(shape, property, write) and write.is_initial() and write.by == creation
    }
  }
}

// Whether someone who sees this board may make a gesture of these changes.
pub spec fn Canvas.allows(self, changes: [Change]) -> Bool {
  sets_each_property_once(changes) and every change in changes {
    match change.origin {
      :initial => creates(changes, change.shape)
      :edit_of(creation) => @is_on_board(change.shape) and @creation(change.shape) == creation
    }
  }
}

// They have the same shapes, with the same values from the same gestures, and the same deletions.
pub spec fn looks_the_same(a: Canvas, b: Canvas) -> Bool {
  every shape: Text, property: Property {
    a.is_on_board(shape) == b.is_on_board(shape)
      and a.visible(shape, property) == b.visible(shape, property)
      and a.standing(shape, :deletion) == b.standing(shape, :deletion)
  }
}

// No write has been added or lost, whatever has been withdrawn or restored.
pub spec fn has_same_writes(a: Canvas, b: Canvas) -> Bool { a.ledger.has_same_writes(b.ledger) }

// The two have the very same writes, and have withdrawn the same gestures in whatever order.
pub spec fn has_same_gestures(a: Canvas, b: Canvas) -> Bool {
  has_same_writes(a, b) and every id: GestureId { a.withdrawn.has(id) == b.withdrawn.has(id) }
}

pub proof fn same_gestures_look_the_same(a: Canvas, b: Canvas) {
  require has_same_gestures(a, b)
  claim looks_the_same(a, b)

  ledger.has_no_ties(a.ledger)
  prove every shape: Text, property: Property {
    a.standing(shape, property) == b.standing(shape, property)
  }

  prove every shape: Text { a.is_on_board(shape) == b.is_on_board(shape) }
  prove every shape: Text { a.latest_work(shape) == b.latest_work(shape) }
}

// Adding, withdrawing or restoring a gesture changes nothing on the shapes that it doesn't touch.
pub proof fn other_shapes_look_the_same(before: Canvas, after: Canvas, id: GestureId, shape: Text) {
  require every property: Property, write: Write {
    before.holds(shape, property, write) == after.holds(shape, property, write)
  }

  require every other: GestureId {
    other == id or before.withdrawn.has(other) == after.withdrawn.has(other)
  }

  require not after.touches(id, shape)
  claim every property: Property {
    before.visible(shape, property) == after.visible(shape, property)
  }

  ledger.has_no_ties(before.ledger)
  prove every property: Property {
    before.standing(shape, property) == after.standing(shape, property)
  }

  prove before.is_on_board(shape) == after.is_on_board(shape)
  prove before.latest_work(shape) == after.latest_work(shape)
}

// New gestures that have all been undone leave the board as it was before them.
pub proof fn undone_gestures_leave_no_trace(before: Canvas, after: Canvas, clock: Int) {
  require before.is_complete()
  require every shape: Text, property: Property, write: Write {
    before.stands(shape, property, write) == after.stands(shape, property, write)
      and before.holds(shape, property, write)
        == (after.holds(shape, property, write) and write.by.time <= clock)
  }

  claim looks_the_same(before, after)

  ledger.has_no_ties(after.ledger)
  prove every shape: Text, property: Property {
    before.standing(shape, property) == after.standing(shape, property)
  }

  prove every shape: Text { before.is_on_board(shape) == after.is_on_board(shape) }
  prove every shape: Text { before.latest_work(shape) == after.latest_work(shape) }
}
