// Works out what is visible from the gestures that a node knows, some of which are withdrawn.
// The answer doesn't depend on the order in which the gestures arrived.
//
// The board's rules come first: `standing`, `is_on_board`, `visible` and `current_add`. The terms
// that their claims use are at the end, and the lemmas are in the two parts.
part later_work, same_board

import ./gestures { Change, GestureId, Property, adds_shape, sets_each_property_once }
import ./ledger { Ledger, Write, makes }

// This many withdrawn gestures may stay unshelved, so that going back and forth over a few large
// ones costs nothing.
const max_lingering = 8

pub type Canvas {
  ledger: Ledger = Ledger(),
  pub readonly withdrawn: Set<GestureId> = Set(),
  lingering: Set<GestureId> = Set(),  // Those that are withdrawn, and not yet shelved.
}
  claim every id in @ledger.shelved { @withdrawn.has(id) }
  claim every id in @lingering { @withdrawn.has(id) }

pub fn Canvas.new() -> Canvas { Canvas {} }

// Returns the latest write to the property that isn't withdrawn, even if the shape is deleted.
pub fn Canvas.standing(self, shape: Text, property: Property) -> Write? {
  claim if result is some(winner) { @stands(shape, property, winner) }
  claim every write: Write {
    if @stands(shape, property, write) { result is some(winner) and write.by <= winner.by }
  }

  @ledger.standing(shape, :changes_to(property), @withdrawn)
}

// A shape is on the board if the latest standing gesture that touched it didn't delete it. So
// neither undoing its add nor redoing its deletion takes it from under someone's later work.
pub fn Canvas.is_on_board(self, shape: Text) -> Bool {
  // Only a deletion that's at least as late can hide someone's standing work.
  claim every property: Property {
    if property != :deletion and @standing(shape, property) is some(write) {
      result or (@standing(shape, :deletion) is some(deleted) and deleted.by >= write.by)
    }
  }

  // It's off the board if its latest standing gesture deleted it, or if none on it stands.
  claim every deletion: Write {
    if @stands(shape, :deletion, deletion) and @has_no_work_after(shape, deletion.by) { not result }
  }

  claim if result {
    any property: Property, write: Write {
      property != :deletion and @stands(shape, property, write)
    }
  }

  deletion = @standing(shape, :deletion)
  (@standing(shape, :position) is some(position) and outlasts(position, deletion))
    or (@standing(shape, :color) is some(color) and outlasts(color, deletion))
    or (@standing(shape, :group) is some(group) and outlasts(group, deletion))
}

// Returns the latest standing change to the shape's position, color or group.
fn Canvas.latest_work(self, shape: Text) -> Write? {
  claim if result is some(work) {
    @has_no_work_after(shape, work.by)
      and any property: Property { property != :deletion and @stands(shape, property, work) }
  }

  claim if @is_on_board(shape) { result is not none }

  later_of(
    @standing(shape, :position),
    later_of(@standing(shape, :color), @standing(shape, :group)),
  )
}

// Returns the write that the board shows for a property. That's the latest that stands, except that
// the shape's base covers all before it, even once withdrawn. The base is the add that the shape's
// latest standing work was done on.
pub fn Canvas.visible(self, shape: Text, property: Property) -> Write? {
  // The gesture that's named did set this value, and only an add shows once it's withdrawn.
  claim if result is some(write) {
    @holds(shape, property, write) and (write.is_from_add() or not @withdrawn.has(write.by))
  }

  claim if property != :deletion
      and @is_on_board(shape)
      and @standing(shape, property) is some(write)
      and not @is_covered(shape, write) {
    result == write
  }

  // With no change to it standing, the property comes from the base.
  claim if @standing(shape, property) is none and result is some(write) {
    write.is_from_add() and @latest_work(shape)?.add_id() == write.by
  }

  // So it does if the change that stands is older than the base.
  claim if @is_complete()
      and @standing(shape, property) is some(older)
      and @is_covered(shape, older)
      and result is some(write) {
    write.is_from_add() and @latest_work(shape)?.add_id() == write.by
  }

  // The shortcuts below never change the answer.
  claim if property != :deletion and @is_on_board(shape) {
    result == later_of(@value_from_base(shape, property), @standing(shape, property))
  }

  claim if property == :deletion or not @is_on_board(shape) { result is none }
  claim if property != :deletion and @is_on_board(shape) and @is_complete() {
    result is some(write) and write.value.property() == property
  }

  if property == :deletion { return none }
  (standing, deletion) = (@standing(shape, property), @standing(shape, :deletion))

  if standing is some(write) and outlasts(write, deletion) and not @may_be_covered(shape, write) {
    // This step and the next spare the prover a long search.
    prove if @value_from_base(shape, property) is some(base) { base.by <= write.by }
    return write
  }

  work = try @latest_work(shape)
  if not outlasts(work, deletion) { return none }

  prove @value_from_base(shape, property) == @ledger.write_of_add(shape, property, work.add_id())
  if standing is some(write) and write.by >= work.add_id() { return write }
  @ledger.write_of_add(shape, property, work.add_id()) else standing
}

// Returns the add that a new edit of the shape is made on. The board needn't show any of its
// values.
pub fn Canvas.current_add(self, shape: Text) -> GestureId? {
  claim if @is_on_board(shape) and @is_complete() {
    result is some(current) and @was_added_by(shape, current)
  }

  // It's the later of the latest standing add and the base.
  claim every add: GestureId {
    if @has_standing_add(shape, add) { result is some(current) and add <= current }
  }

  claim if @is_complete() and @latest_work(shape) is some(work) {
    result is some(current)
      and work.add_id() <= current
      and (current == work.add_id() or @has_standing_add(shape, current))
  }

  // If the board still shows any value that an add gave the shape, it's that add.
  claim every property: Property {
    if @is_complete() and @visible(shape, property) is some(write) and write.is_from_add() {
      result == write.by
    }
  }

  // Most shapes were never edited on any later add, and need no search for their latest work.
  standing_add = @ledger.standing(shape, :adds, @withdrawn)
  if standing_add is some(add) and not @may_be_covered(shape, add) { return add.by }

  worked_on = try @latest_work(shape)?.add_id()
  max(worked_on, standing_add?.by else worked_on)
}

// A quick test that rules out `is_covered` for most writes, without searching for the latest work.
fn Canvas.may_be_covered(self, shape: Text, write: Write) -> Bool {
  @ledger.latest_edited(shape) is some(add) and add > write.by
}

fn outlasts(write: Write, deletion: Write?) -> Bool {
  if deletion is some(deleted) { write.by > deleted.by } else { true }
}

fn later_of(take a: Write?, take b: Write?) -> Write? {
  if a is some(write) and outlasts(write, b) { a } else { b }
}

pub fn Canvas.record(edit self, id: GestureId, changes: Frozen<List<Change>>) {
  // All of a gesture's changes are recorded, and no other write is gained or lost.
  claim every shape: Text, property: Property, write: Write {
    @holds(shape, property, write)
      == ((old self).holds(shape, property, write) or makes(id, changes, shape, property, write))
  }

  claim identical(@withdrawn, old @withdrawn)

  // Shelving takes time for each change, so it waits for a new gesture. A redo may come first.
  if @lingering.size > max_lingering {
    for undone in replace(edit @lingering, Set()) { @ledger.shelve(undone) }
  }

  @ledger.record(id, changes)
}

pub fn Canvas.withdraw(edit self, id: GestureId) {
  claim keeps_later_work(old self, self, id)

  // No part of the gesture is left standing, on any shape.
  claim every shape: Text, property: Property {
    if @standing(shape, property) is some(write) { write.by != id }
  }

  @withdrawn.add(id)
  @lingering.add(id)
  proof one_mark_keeps_later_work(old self, self, id)
}

pub fn Canvas.restore(edit self, id: GestureId) {
  claim keeps_later_work(old self, self, id)

  _ = @withdrawn.swap_remove(id)
  _ = @lingering.swap_remove(id)
  @ledger.unshelve(id)
  proof one_mark_keeps_later_work(old self, self, id)
}

// Returns the name of every shape that has ever been added, in order.
pub fn Canvas.names(self) -> List<Text> {
  claim every shape: Text, property: Property, write: Write {
    if @holds(shape, property, write) { result.has(shape) }
  }

  @ledger.names()
}

pub fn Canvas.name_count(self) -> Size { @ledger.name_count() }

// Returns no changes for a gesture that hasn't arrived.
pub fn Canvas.changes_of(self, id: GestureId) -> [Change] {
  claim every shape: Text {
    if @touches(id, shape) {
      any change in result { change.shape == shape }
    }
  }

  @ledger.changes_of(id)
}

// Whether any gesture, withdrawn or not, has made this write.
pub spec fn Canvas.holds(self, shape: Text, property: Property, write: Write) -> Bool {
  @ledger.holds(shape, property, write)
}

// Whether a gesture that isn't withdrawn has made this write.
pub spec fn Canvas.stands(self, shape: Text, property: Property, write: Write) -> Bool {
  @holds(shape, property, write) and not @withdrawn.has(write.by)
}

spec fn Canvas.was_set_by(self, shape: Text, property: Property, id: GestureId) -> Bool {
  any write: Write { @holds(shape, property, write) and write.by == id }
}

pub spec fn Canvas.touches(self, id: GestureId, shape: Text) -> Bool {
  any property: Property { @was_set_by(shape, property, id) }
}

// The add that each write was made to is here, with all of its properties.
pub spec fn Canvas.is_complete(self) -> Bool {
  every shape: Text, property: Property, write: Write {
    if @holds(shape, property, write) { @was_added_by(shape, write.add_id()) }
  }
}

pub spec fn Canvas.was_added_by(self, shape: Text, add: GestureId) -> Bool {
  every property: Property {
    property == :deletion or any write: Write {
      @holds(shape, property, write) and write.is_from_add() and write.by == add
    }
  }
}

// Whether someone who sees this board may make a gesture of these changes.
pub spec fn Canvas.allows(self, changes: [Change]) -> Bool {
  sets_each_property_once(changes) and every change in changes {
    match change.origin {
      :add => adds_shape(changes, change.shape)
      :edit_of(add) => @is_on_board(change.shape) and @current_add(change.shape) == add
    }
  }
}

spec fn Canvas.has_no_work_after(self, shape: Text, id: GestureId) -> Bool {
  every property: Property, write: Write {
    if property != :deletion and @stands(shape, property, write) { write.by <= id }
  }
}

spec fn Canvas.has_standing_add(self, shape: Text, add: GestureId) -> Bool {
  any write: Write {
    @stands(shape, :position, write) and write.is_from_add() and write.by == add
  }
}

// Whether the write is older than the shape's base.
spec fn Canvas.is_covered(self, shape: Text, write: Write) -> Bool {
  @latest_work(shape) is some(work) and write.by < work.add_id()
}

spec fn Canvas.value_from_base(self, shape: Text, property: Property) -> Write? {
  @ledger.write_of_add(shape, property, try @latest_work(shape)?.add_id())
}
