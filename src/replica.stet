// One person's copy of the whiteboard, with their private undo and redo stacks.
import ./canvas { Canvas, keeps_later_work }
import ./gestures { Action, Change, GestureId, Person, Property }
import ./ledger { Write, makes, write_of }

// One of the owner's gestures, by its number. Those that one undo withdrew have the same `batch`,
// and those of a later undo a greater one.
pub data Undone { number: Int, batch: Int }

pub type Replica {
  pub readonly owner: Person,
  pub readonly canvas: Canvas = Canvas(),
  pub readonly made: List<GestureId> = [],        // All of the owner's gestures, oldest first.
  pub readonly undo_stack: List<GestureId> = [],  // Those that stand, oldest first.
  // Those that were undone since the latest was made, and still are, in the order of their undos.
  pub readonly redo_stack: List<Undone> = [],
  pub readonly clock: Int = 0,  // The time of the latest gesture that this replica knows.
}
  // A number names one of the owner's gestures, and every one of them has a number.
  claim every at, id in @made { id.author == @owner and id.number == at + 1 }
  claim every shape: Text, property: Property, write: Write {
    if @canvas.holds(shape, property, write) and write.by.author == @owner { @made.has(write.by) }
  }
  claim every id in @canvas.withdrawn { id.author != @owner or @made.has(id) }
  // Only the owner's gestures can be undone or redone, and each step does change what stands.
  claim every id in @undo_stack { @made.has(id) and not @canvas.withdrawn.has(id) }
  claim every each in @redo_stack {
    @made.get(each.number - 1) is some(id) and @canvas.withdrawn.has(id)
  }
  claim has_no_repeats(@redo_stack) and is_in_batches(@redo_stack)
  // The undo stack is in the order of the gestures, and has all of the owner's that stand.
  claim is_in_order(@made) and is_in_order(@undo_stack)
  claim every id in @made { @canvas.withdrawn.has(id) or @undo_stack.has(id) }
  // So a new gesture can't be mistaken for an old one.
  claim every id in @made { id.time <= @clock }
  claim every shape: Text, property: Property, write: Write {
    if @canvas.holds(shape, property, write) { write.by.time <= @clock }
  }

spec fn is_in_order(ids: [GestureId]) -> Bool {
  every j in 0..ids.size {
    every i in 0..j { ids[i].time < ids[j].time }
  }
}

spec fn has_no_repeats(stack: [Undone]) -> Bool {
  every j in 0..stack.size {
    every i in 0..j { stack[i].number != stack[j].number }
  }
}

spec fn is_in_batches(stack: [Undone]) -> Bool {
  every j in 0..stack.size {
    every i in 0..j { stack[i].batch <= stack[j].batch }
  }
}

// Whether `after` is `before` without this gesture, if it had it, and otherwise in the same order.
spec fn leaves_out(id: GestureId, before: [GestureId], after: [GestureId]) -> Bool {
  if before.find_last(id) is some(at) {
    after == before[..at] + before[at + 1..]
  } else {
    after == before
  }
}

// The same, of two redo stacks.
spec fn leaves_out_undone(id: GestureId, before: [Undone], after: [Undone]) -> Bool {
  if before.find_last_where(each => each.number == id.number) is some(at) {
    after == before[..at] + before[at + 1..]
  } else {
    after == before
  }
}

// Whether the action is a gesture that makes this write.
pub spec fn writes(action: Action, shape: Text, property: Property, write: Write) -> Bool {
  action.step is :made(changes, _) and makes(action.gesture, changes, shape, property, write)
}

// The action records, withdraws or restores its own gesture, and leaves every other as it was.
pub spec fn does_just(action: Action, before: Canvas, after: Canvas) -> Bool {
  (every shape: Text, property: Property, write: Write {
    after.holds(shape, property, write)
      == (before.holds(shape, property, write) or writes(action, shape, property, write))
  })
    and every id: GestureId {
      after.withdrawn.has(id)
        == if id != action.gesture or action.step is :made(_, _) {
          before.withdrawn.has(id)
        } else {
          action.step is :undone(_)
        }
    }
}

pub fn Replica.new(owner: Person) -> Replica { Replica { owner } }

// Makes a gesture, and returns the action to tell the others.
pub fn Replica.make(edit self, take changes: Frozen<List<Change>>, take words: Text) -> Action {
  claim result.gesture.author == @owner and result.gesture.time > old @clock
  claim @undo_stack == old @undo_stack + [result.gesture] and @redo_stack.is_empty()
  claim @made == old @made + [result.gesture]
  claim result.step == :made(old changes, old words) and does_just(result, old @canvas, @canvas)

  // The gesture stands, and is later than all that its author has received.
  claim not @canvas.withdrawn.has(result.gesture)
  claim every shape: Text, property: Property, write: Write {
    if (old @canvas).holds(shape, property, write) { write.by < result.gesture }
  }

  gesture = GestureId { time: @clock + 1, author: @owner, number: @made.size + 1 }
  action = Action { gesture, step: :made(changes, words) }
  @apply(action)
  action
}

// Returns the owner's gesture of this number, if it has been made.
pub fn Replica.numbered(self, number: Int) -> GestureId? {
  claim every id: GestureId { (result == id) == (@made.has(id) and id.number == number) }

  if 1 <= number <= @made.size { @made[number - 1] } else { none }
}

// Returns the gesture that an undo would take: the one of this number if it stands, or with no
// number the latest that does.
pub fn Replica.to_undo(self, number: Int? = none) -> GestureId? {
  claim if result is some(id) { @made.has(id) and not @canvas.withdrawn.has(id) }
  claim if result is some(id) { number is none or number == id.number }
  claim every id in @made {
    if not @canvas.withdrawn.has(id) and (number is none or number == id.number) {
      result is some(taken) and id.number <= taken.number
    }
  }

  id = try @numbered(number else return @undo_stack.last())
  if @canvas.withdrawn.has(id) { none } else { id }
}

// Returns the gesture that a redo would take: the one of this number if it's undone, or with no
// number the one that was undone most recently since the owner's latest gesture.
pub fn Replica.to_redo(self, number: Int? = none) -> GestureId? {
  claim if number is none { result?.number == @redo_stack.last()?.number }
  claim if result is some(id) { @made.has(id) and @canvas.withdrawn.has(id) }
  claim if number is not none {
    every id: GestureId {
      (result == id) == (@made.has(id) and number == id.number and @canvas.withdrawn.has(id))
    }
  }

  id = try @numbered(number else return @numbered(try @redo_stack.last()?.number))
  if @canvas.withdrawn.has(id) { id } else { none }
}

// Returns all that a plain redo would take, in the order that it would: the top of the redo stack,
// as far down as one undo put it there.
pub fn Replica.last_batch(self) -> List<GestureId> {
  claim result.size <= @redo_stack.size
  claim every at, id in result {
    @made.has(id) and id.number == @redo_stack[@redo_stack.size - 1 - at].number
  }

  claim every at, each in @redo_stack {
    (each.batch == @redo_stack.last()?.batch) == (at >= @redo_stack.size - result.size)
  }

  top = @redo_stack.last() else return []
  var ids = List<GestureId>()
  for each in reverse @redo_stack {
    if each.batch != top.batch { break }
    ids.push(@made[each.number - 1])
  }

  ids
}

// Withdraws the gesture that `to_undo` gives, in a new batch unless it `joins_last`. Returns none
// if there isn't one.
pub fn Replica.undo(edit self, number: Int? = none, joins_last: Bool = false) -> Action? {
  claim result?.gesture == (old self).to_undo(number) and @made == old @made
  claim if result is some(action) {
    leaves_out(action.gesture, old @undo_stack, @undo_stack)
      and @redo_stack
        == old @redo_stack + [
          Undone { number: action.gesture.number, batch: next_batch(old @redo_stack, joins_last) },
        ]
  }

  claim if result is some(action) {
    action.step == :undone(joins_last) and action.gesture.author == @owner
  }

  claim if result is some(action) { keeps_later_work(old @canvas, @canvas, action.gesture) }
  claim every id: GestureId {
    @canvas.withdrawn.has(id) == ((old @canvas).withdrawn.has(id) or result?.gesture == id)
  }

  claim if result is some(action) {
    does_just(action, old @canvas, @canvas)
  } else {
    identical(self, old self)
  }

  // While any of the owner's work stands, a plain undo takes the latest of it.
  claim every shape: Text, property: Property, write: Write {
    if number is none
        and (old @canvas).stands(shape, property, write)
        and write.by.author == @owner {
      result is some(action) and write.by <= action.gesture
    }
  }

  action = Action { gesture: try @to_undo(number), step: :undone(joins_last) }
  @apply(action)
  action
}

// Restores the gesture that `to_redo` gives. Returns none if there isn't one.
pub fn Replica.redo(edit self, number: Int? = none) -> Action? {
  claim result?.gesture == (old self).to_redo(number) and @made == old @made
  claim if result is some(action) {
    leaves_out_undone(action.gesture, old @redo_stack, @redo_stack)
      and leaves_out(action.gesture, @undo_stack, old @undo_stack)
  }

  claim if result is some(action) { action.step == :redone and action.gesture.author == @owner }
  claim if result is some(action) { keeps_later_work(old @canvas, @canvas, action.gesture) }
  claim every id: GestureId {
    @canvas.withdrawn.has(id) == ((old @canvas).withdrawn.has(id) and result?.gesture != id)
  }

  claim if result is some(action) {
    does_just(action, old @canvas, @canvas)
  } else {
    identical(self, old self)
  }

  action = Action { gesture: try @to_redo(number), step: :redone }
  @apply(action)
  action
}

// Every change goes through here: the owner's, other people's, and those replayed after a crash.
pub fn Replica.apply(edit self, action: Action) {
  require action.gesture.author != @owner or @could_do_next(action)

  // The same goes for an undo or a redo that comes from another node.
  claim action.step is :made(_, _) or keeps_later_work(old @canvas, @canvas, action.gesture)

  claim does_just(action, old @canvas, @canvas)

  // A gesture arrives whole. No part of it stands once it's undone, and all of it once it's redone.
  claim if action.step is :made(changes, _) {
    every change in changes {
      @canvas.holds(change.shape, change.value.property(), write_of(action.gesture, change))
    }
  }

  claim if action.step is :undone(_) {
    every shape: Text, property: Property {
      @canvas.standing(shape, property)?.by != action.gesture
    }
  }

  claim if action.step is :redone {
    every shape: Text, property: Property, write: Write {
      if (old @canvas).holds(shape, property, write) and write.by == action.gesture {
        @canvas.stands(shape, property, write)
      }
    }
  }

  // The stacks are private: what other people do never changes them.
  claim if action.gesture.author != @owner {
    @made == old @made and @undo_stack == old @undo_stack and @redo_stack == old @redo_stack
  }

  claim @clock >= old @clock and @clock >= action.gesture.time

  id = action.gesture
  match action.step {
    :made(changes, _) => @canvas.record(id, changes)
    :undone(_) => @canvas.withdraw(id)
    :redone => @canvas.restore(id)
  }

  @clock = max(@clock, id.time)
  if id.author != @owner { return }

  match action.step {
    :made(_, _) => {
      @made.push(id)
      @undo_stack.push(id)
      @redo_stack.clear()
    }
    :undone(joins_last) => {
      remove(edit @undo_stack, id)
      @redo_stack.push(Undone { number: id.number, batch: next_batch(@redo_stack, joins_last) })
    }
    :redone => {
      if @redo_stack.find_last_where(each => each.number == id.number) is some(at) {
        @redo_stack.remove(at)
      }

      insert_in_order(edit @undo_stack, id)
    }
  }
}

fn next_batch(stack: [Undone], joins_last: Bool) -> Int {
  last = stack.last() else return 0
  if joins_last { last.batch } else { last.batch + 1 }
}

// This and the next try the top of the stack first, where most undos and redos find their place.
fn remove(edit stack: List<GestureId>, id: GestureId) {
  if stack.last() == id {
    _ = stack.pop()
  } else if stack.find_last(id) is some(at) {
    stack.remove(at)
  }
}

fn insert_in_order(edit stack: List<GestureId>, id: GestureId) {
  if stack.last() is some(top) and top.time > id.time {
    stack.insert(stack.partition_point(each => each.time < id.time), id)
  } else {
    stack.push(id)
  }
}

// `apply` in a form that claims can call. To them, it's none if that call would panic.
pub fn Replica.after(self, action: Action) -> Replica? {
  var next = copy self
  next.apply(action)
  next
}

fn Replica.could_do_next(self, action: Action) -> Bool {
  id = action.gesture
  match action.step {
    :made(_, _) => id.time > @clock and id.number == @made.size + 1
    :undone(_) => @to_undo() == id or @to_undo(id.number) == id
    :redone => @to_redo() == id or @to_redo(id.number) == id
  }
}

pub proof fn standing_decides_undo_stack(a: Replica, b: Replica) {
  require a.made == b.made
  require every id: GestureId { a.canvas.withdrawn.has(id) == b.canvas.withdrawn.has(id) }
  claim a.undo_stack == b.undo_stack
}
