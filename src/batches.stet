// Undoes a person's last few gestures at once, and redoes all that one undo took. Each gesture gets
// an action of its own, which is journaled and sent like any other.
import ./cluster { Cluster }
import ./gestures { GestureId, Person }

pub type Count = Int where it >= 1

// Withdraws the person's latest standing gestures, and returns them latest first. If their node is
// down or fewer stand, it does nothing and returns none.
pub fn undo_latest(edit cluster: Cluster, person: Person, count: Count) -> List<GestureId>? {
  if (try cluster.node(person)).replica.undo_stack.size < count { return none }

  var taken = List<GestureId>()
  for at in 0..count {
    event = cluster.act(person, :undone(joins_last: at > 0)) else panic("enough gestures stand")
    taken.push(event.action.gesture)
  }

  taken
}

// Restores what's left of the person's last undo, and returns those gestures earliest first. If
// their node is down or has nothing to redo, it does nothing and returns none.
pub fn redo_latest(edit cluster: Cluster, person: Person) -> List<GestureId>? {
  batch = (try cluster.node(person)).replica.last_batch()
  if batch.is_empty() { return none }

  for _ in batch { _ = cluster.act(person, :redone) }
  batch
}
