// Undoes a person's last few gestures at once, and redoes all that one undo took. Each gesture gets
// an action of its own, which is journaled and sent like any other.
import ./canvas {
  has_same_writes, keeps_work_after, looks_the_same, many_marks_keep_later_work,
  same_gestures_look_the_same, withdraws_just,
}
import ./cluster { Cluster }
import ./gestures { Action, GestureId, Person }
import ./replica { Replica, standing_decides_undo_stack }

pub type Count = Int where it >= 1

// Withdraws the person's latest standing gestures, and returns them latest first. If their node is
// down or fewer stand, it does nothing and returns none.
pub fn undo_latest(edit cluster: Cluster, person: Person, count: Count) -> List<GestureId>? {
  claim if (old cluster).replica(person) is some(before) and before.undo_stack.size >= count {
    result is some(taken)
      and taken.size == count
      and cluster.replica(person) is some(after)
      and has_undone(before, after, taken)
      and are_latest_standing(before, taken)
      and keeps_work_after(before.canvas, after.canvas, taken)
  } else {
    result is none and identical(cluster, old cluster)
  }

  node = try cluster.node(person)
  if node.replica.undo_stack.size < count { return none }

  spec before = node.replica
  var taken = List<GestureId>()
  for at in 0..count {
    invariant taken.size == at
    invariant cluster.replica(person) is some(now)
      and has_undone(before, now, taken)
      and has_popped(before, now, taken)

    spec so_far = cluster.replica(person) else before
    event = cluster.act(person, :undo(number: none, joins_last: at > 0))
      else panic("enough gestures stand")
    proof one_more_undone(before, so_far, cluster.replica(person) else before, taken, event.action)
    taken.push(event.action.gesture)
  }

  proof many_marks_keep_later_work(
    before.canvas,
    (cluster.replica(person) else before).canvas,
    taken,
  )
  taken
}

// They're the owner's and stand, latest first, and any other of the owner's that stands is earlier.
spec fn are_latest_standing(replica: Replica, ids: [GestureId]) -> Bool {
  (every id in ids {
    replica.made.has(id) and not replica.canvas.withdrawn.has(id)
  })
    and (every j in 0..ids.size {
      every i in 0..j { ids[i].number > ids[j].number }
    })
    and every other in replica.made {
      replica.canvas.withdrawn.has(other)
        or ids.has(other)
        or every id in ids { other.number < id.number }
    }
}

// Just these gestures have been withdrawn, and they're a batch of their own on the redo stack.
spec fn has_undone(before: Replica, after: Replica, ids: [GestureId]) -> Bool {
  spec beneath = before.redo_stack.size
  after.made == before.made
    and withdraws_just(before.canvas, after.canvas, ids)
    and after.redo_stack.size == beneath + ids.size
    and after.redo_stack[..beneath] == before.redo_stack
    and every at, id in ids {
      before.undo_stack.has(id)
        and after.redo_stack[beneath + at].number == id.number
        and after.redo_stack[beneath + at].batch == (before.redo_stack.last()?.batch else -1) + 1
    }
}

// These gestures have been taken off the top of the undo stack, one after another.
spec fn has_popped(before: Replica, after: Replica, ids: [GestureId]) -> Bool {
  ids.size <= before.undo_stack.size
    and after.undo_stack == before.undo_stack[..before.undo_stack.size - ids.size]
    and every at, id in ids { id == before.undo_stack[before.undo_stack.size - 1 - at] }
}

proof fn one_more_undone(
  before: Replica,
  now: Replica,
  next: Replica,
  ids: [GestureId],
  action: Action,
) {
  require has_undone(before, now, ids) and has_popped(before, now, ids)
  require identical(now.after(action), some(next))
  require now.to_undo() == action.gesture and action.step == :undone(ids.size > 0)
  claim has_undone(before, next, ids + [action.gesture])
  claim has_popped(before, next, ids + [action.gesture])

  prove action.gesture == before.undo_stack[before.undo_stack.size - 1 - ids.size]
  prove next.undo_stack == now.undo_stack[..now.undo_stack.size - 1]
}

// Restores what's left of the person's last undo, and returns those gestures earliest first. If
// their node is down or has nothing to redo, it does nothing and returns none.
pub fn redo_latest(edit cluster: Cluster, person: Person) -> List<GestureId>? {
  claim if (old cluster).replica(person) is some(before) and not before.redo_stack.is_empty() {
    result is some(taken)
      and taken == before.last_batch()
      and cluster.replica(person) is some(after)
      and has_redone(before, after, taken)
  } else {
    result is none and identical(cluster, old cluster)
  }

  node = try cluster.node(person)
  batch = node.replica.last_batch()
  if batch.is_empty() { return none }

  spec before = node.replica
  for at in 0..batch.size {
    invariant cluster.replica(person) is some(now) and has_redone(before, now, batch[..at])

    spec so_far = cluster.replica(person) else before
    event = cluster.act(person, :redo(number: none)) else panic("the batch is still undone")
    proof one_more_redone(
      before,
      so_far,
      cluster.replica(person) else before,
      batch[..at],
      event.action,
    )
    prove batch[..at + 1] == batch[..at] + [event.action.gesture]
  }

  batch
}

// Just these gestures have been restored, from the top of the redo stack.
spec fn has_redone(before: Replica, after: Replica, ids: [GestureId]) -> Bool {
  ids.size <= before.redo_stack.size
    and after.made == before.made
    and has_same_writes(before.canvas, after.canvas)
    and (every id: GestureId {
      after.canvas.withdrawn.has(id) == (before.canvas.withdrawn.has(id) and not ids.has(id))
    })
    and after.redo_stack == before.redo_stack[..before.redo_stack.size - ids.size]
}

// This spares the prover a long search.
proof fn one_more_redone(
  before: Replica,
  now: Replica,
  next: Replica,
  ids: [GestureId],
  action: Action,
) {
  require has_redone(before, now, ids) and identical(now.after(action), some(next))
  require now.to_redo() == action.gesture and action.step == :redone
  claim has_redone(before, next, ids + [action.gesture])

  prove next.redo_stack == now.redo_stack[..now.redo_stack.size - 1]
}

// An undo with a count, followed by a plain redo, restores every shape, every property and the
// gesture responsible for it, and both stacks as well. This is stated as a function so that it can
// make both calls.
pub fn redo_reverses_count(start: Cluster, person: Person, count: Count) -> ProofOnly<Bool> {
  claim result

  var cluster = copy start
  undone = undo_latest(edit cluster, person, count) else return proof_only(true)
  redo_restores(start, cluster, person, undone)
}

// So does an undo by name.
pub fn redo_reverses_name(start: Cluster, person: Person, number: Int) -> ProofOnly<Bool> {
  claim result

  var cluster = copy start
  event = cluster.act(person, :undo(number, joins_last: false)) else return proof_only(true)
  redo_restores(start, cluster, person, [event.action.gesture])
}

fn redo_restores(
  start: Cluster,
  take cluster: Cluster,
  person: Person,
  undone: [GestureId],
) -> ProofOnly<Bool> {
  proved require start.replica(person) is some(before)
    and cluster.replica(person) is some(now)
    and has_undone(before, now, undone)
  proved require not undone.is_empty()
  claim result

  before = (start.node(person) else return proof_only(false)).replica
  proof undone_are_the_last_batch(before, cluster.replica(person) else before, undone)
  _ = redo_latest(edit cluster, person)
  after = (cluster.node(person) else return proof_only(false)).replica
  proof same_gestures_look_the_same(after.canvas, before.canvas)
  proof standing_decides_undo_stack(after, before)
  has_same_stacks = after.made == before.made
    and after.undo_stack == before.undo_stack
    and after.redo_stack == before.redo_stack
  proof_only(has_same_stacks and looks_the_same(after.canvas, before.canvas))
}

proof fn undone_are_the_last_batch(before: Replica, after: Replica, ids: [GestureId]) {
  require has_undone(before, after, ids) and not ids.is_empty()
  claim after.last_batch().size == ids.size
  claim every id: GestureId { after.last_batch().has(id) == ids.has(id) }

  spec batch = after.last_batch()
  prove every at, id in batch { id == ids[ids.size - 1 - at] }
}
