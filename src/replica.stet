// One person's copy of the whiteboard, with their private undo and redo history.
import ./canvas {
  Canvas, keeps_later_work, looks_the_same, makes, same_state_looks_the_same, write_of,
}
import ./gestures { Action, Change, GestureId, Person, Property }
import ./register { Write }

pub type Replica {
  pub readonly owner: Person,
  pub readonly canvas: Canvas = Canvas(),
  pub readonly undo_stack: List<GestureId> = [],
  pub readonly redo_stack: List<GestureId> = [],
  pub readonly clock: Int = 0,  // The time of the latest gesture that this replica knows.
  gestures_made: Int = 0,
}
  // Only the owner's gestures can be undone or redone, and each step does change what stands.
  claim every id in @undo_stack { id.author == @owner and not @canvas.withdrawn.has(id) }
  claim every id in @redo_stack { id.author == @owner and @canvas.withdrawn.has(id) }
  // The history is in the order of the gestures, and has all of the owner's that stand.
  claim is_in_order(@undo_stack, @redo_stack)
  claim every shape: Text, property: Property, write: Write {
    if @canvas.stands(shape, property, write) and write.by.author == @owner {
      @undo_stack.has(write.by)
    }
  }
  // So a new gesture can't be mistaken for an old one.
  claim every id in @undo_stack { id.time <= @clock }
  claim every shape: Text, property: Property, write: Write {
    if @canvas.holds(shape, property, write) { write.by.time <= @clock }
  }
  claim every id in @canvas.withdrawn { id.author != @owner or id.time <= @clock }

spec fn is_in_order(undoable: [GestureId], redoable: [GestureId]) -> Bool {
  (every j in 0..undoable.size {
    every i in 0..j { undoable[i].time < undoable[j].time }
  })
    and (every j in 0..redoable.size {
      every i in 0..j { redoable[i].time > redoable[j].time }
    })
    and every done in undoable {
      every undone in redoable { done.time < undone.time }
    }
}

// Whether the action is a gesture that makes this write.
pub spec fn writes(action: Action, shape: Text, property: Property, write: Write) -> Bool {
  action.step is :made(changes) and makes(action.gesture, changes, shape, property, write)
}

// The action adds, withdraws or restores its own gesture, and leaves every other as it was.
pub spec fn does_just(action: Action, before: Canvas, after: Canvas) -> Bool {
  (every shape: Text, property: Property, write: Write {
    after.holds(shape, property, write)
      == (before.holds(shape, property, write) or writes(action, shape, property, write))
  })
    and every id: GestureId {
      after.withdrawn.has(id)
        == if id != action.gesture or action.step is :made(_) {
          before.withdrawn.has(id)
        } else {
          action.step is :undone
        }
    }
}

pub fn Replica.new(owner: Person) -> Replica { Replica { owner } }

// Makes a gesture, and returns the action to tell the others.
pub fn Replica.make(edit self, take changes: List<Change>) -> Action {
  claim result.gesture.author == @owner and result.gesture.time > old @clock
  claim @undo_stack == old @undo_stack + [result.gesture] and @redo_stack.is_empty()
  claim result.step == :made(old changes) and does_just(result, old @canvas, @canvas)

  // The gesture stands, and is later than all that its author has received.
  claim not @canvas.withdrawn.has(result.gesture)
  claim every shape: Text, property: Property, write: Write {
    if (old @canvas).holds(shape, property, write) { write.by < result.gesture }
  }

  gesture = GestureId { time: @clock + 1, author: @owner, number: @gestures_made + 1 }
  action = Action { gesture, step: :made(changes) }
  @apply(action)
  action
}

// Withdraws the owner's latest standing gesture. Returns none if there isn't one.
pub fn Replica.undo(edit self) -> Action? {
  claim result?.gesture == (old @undo_stack).last()
  claim if result is some(action) {
    @undo_stack + [action.gesture] == old @undo_stack
      and @redo_stack == old @redo_stack + [action.gesture]
  }

  claim if result is some(action) { action.step == :undone and action.gesture.author == @owner }
  claim if result is some(action) { keeps_later_work(old @canvas, @canvas, action.gesture) }
  claim every id: GestureId {
    @canvas.withdrawn.has(id) == ((old @canvas).withdrawn.has(id) or result?.gesture == id)
  }

  claim if result is some(action) {
    does_just(action, old @canvas, @canvas)
  } else {
    identical(self, old self)
  }

  // While any of the owner's work stands, undo takes the latest of it.
  claim every shape: Text, property: Property, write: Write {
    if (old @canvas).stands(shape, property, write) and write.by.author == @owner {
      result is some(action) and write.by <= action.gesture
    }
  }

  action = Action { gesture: try @undo_stack.last(), step: :undone }
  @apply(action)
  action
}

// Restores the gesture that the owner undid last. Returns none if there isn't one.
pub fn Replica.redo(edit self) -> Action? {
  claim result?.gesture == (old @redo_stack).last()
  claim if result is some(action) {
    @redo_stack + [action.gesture] == old @redo_stack
      and @undo_stack == old @undo_stack + [action.gesture]
  }

  claim if result is some(action) { action.step == :redone and action.gesture.author == @owner }
  claim if result is some(action) { keeps_later_work(old @canvas, @canvas, action.gesture) }
  claim every id: GestureId {
    @canvas.withdrawn.has(id) == ((old @canvas).withdrawn.has(id) and result?.gesture != id)
  }

  claim if result is some(action) {
    does_just(action, old @canvas, @canvas)
  } else {
    identical(self, old self)
  }

  action = Action { gesture: try @redo_stack.last(), step: :redone }
  @apply(action)
  action
}

// Every change goes through here: the owner's, other people's, and those replayed after a crash.
pub fn Replica.apply(edit self, action: Action) {
  require action.gesture.author != @owner or @could_do_next(action)

  // The same goes for an undo or a redo that comes from another node.
  claim action.step is :made(_) or keeps_later_work(old @canvas, @canvas, action.gesture)

  claim does_just(action, old @canvas, @canvas)

  // A gesture arrives whole. No part of it stands once it's undone, and all of it once it's redone.
  claim if action.step is :made(changes) {
    every change in changes {
      @canvas.holds(change.shape, change.value.property(), write_of(action.gesture, change))
    }
  }

  claim if action.step is :undone {
    every shape: Text, property: Property {
      @canvas.standing(shape, property)?.by != action.gesture
    }
  }

  claim if action.step is :redone {
    every shape: Text, property: Property, write: Write {
      if (old @canvas).holds(shape, property, write) and write.by == action.gesture {
        @canvas.stands(shape, property, write)
      }
    }
  }

  // The history is private: what other people do never changes it.
  claim if action.gesture.author != @owner {
    @undo_stack == old @undo_stack and @redo_stack == old @redo_stack
  }

  claim @clock >= old @clock and @clock >= action.gesture.time

  id = action.gesture
  match action.step {
    :made(changes) => @canvas.add(id, changes)
    :undone => @canvas.withdraw(id)
    :redone => @canvas.restore(id)
  }

  @clock = max(@clock, id.time)
  if id.author != @owner { return }

  match action.step {
    :made(_) => {
      @gestures_made = id.number
      @undo_stack.push(id)
      @redo_stack.clear()
    }
    :undone => {
      _ = @undo_stack.pop()
      @redo_stack.push(id)
    }
    :redone => {
      _ = @redo_stack.pop()
      @undo_stack.push(id)
    }
  }
}

// `apply` in a form that claims can call. To them, it's none if that call would panic.
pub fn Replica.after(self, action: Action) -> Replica? {
  var next = copy self
  next.apply(action)
  next
}

fn Replica.could_do_next(self, action: Action) -> Bool {
  match action.step {
    :made(_) => action.gesture.time > @clock
    :undone => @undo_stack.last() == action.gesture
    :redone => @redo_stack.last() == action.gesture
  }
}

// Undo followed by redo restores every shape, every property and the gesture responsible for it,
// and the history as well. This is stated as a function so that it can make both calls.
pub fn redo_reverses_undo(before: Replica) -> ProofOnly<Bool> {
  claim result

  var after = copy before
  if after.undo() is not none { _ = after.redo() }
  proof same_state_looks_the_same(after.canvas, before.canvas)
  has_same_history = after.undo_stack == before.undo_stack and after.redo_stack == before.redo_stack
  proof_only(has_same_history and looks_the_same(after.canvas, before.canvas))
}
