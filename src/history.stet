// Lists the gestures that a person has made, and says how much of each their board shows. It's all
// worked out when it's asked for, from the journal and the canvas, so it can't go stale.
import ./canvas { Canvas }
import ./gestures { Change, GestureId, Property }
import ./journal { Event }
import ./ledger { write_of }
import ./node { Node }

pub data Entry { gesture: GestureId, words: Text, is_undone: Bool, changes: Size, effect: Effect }

// How many of a gesture's changes show and, if it stands, what the board names in place of the
// rest.
pub data Effect { shown: Size, covered_by: List<GestureId> }

// Returns the owner's gestures, oldest first, or just those that touched one shape.
pub fn entries(node: Node, only_shape: Text?) -> List<Entry> {
  proved require node.replica.canvas.is_complete()
  claim lists_just(
    result,
    node.journal.by_author[node.replica.owner],
    only_shape,
    node.replica.canvas,
  )

  canvas = node.replica.canvas
  var listed = List<Entry>(), mentions = Map<Text, Mention>()
  events = node.journal.by_author[node.replica.owner]
  for at, event in events {
    invariant are_true_to(mentions, canvas) and lists_just(listed, events[..at], only_shape, canvas)

    :made(changes, words) = event.action.step else continue
    if only_shape is some(shape) and not changes.any(change => change.shape == shape) { continue }

    gesture = event.action.gesture
    listed.push(Entry {
      gesture,
      words,
      is_undone: canvas.withdrawn.has(gesture),
      changes: changes.size,
      effect: effect_of(gesture, changes, canvas, edit mentions),
    })
  }

  listed
}

// There's one entry for each gesture that's asked for, in the same order, and it's true to the
// board.
spec fn lists_just(
  listed: [Entry],
  events: [Frozen<Event>],
  only_shape: Text?,
  canvas: Canvas,
) -> Bool {
  asked_for = events.filter(event => is_asked_for(event, only_shape))
  listed.size == asked_for.size and every at, entry in listed {
    asked_for[at].action.step is :made(changes, words)
      and entry.gesture == asked_for[at].action.gesture
      and entry.words == words
      and entry.is_undone == canvas.withdrawn.has(entry.gesture)
      and entry.changes == changes.size
      and entry.effect.is_true_to(canvas, entry.gesture, changes)
  }
}

spec fn is_asked_for(event: Frozen<Event>, only_shape: Text?) -> Bool {
  event.action.step is :made(changes, _)
    and (only_shape is none or any change in changes { only_shape == change.shape })
}

// Whether the board names the gesture for this property, or for this deletion.
spec fn shows(canvas: Canvas, id: GestureId, change: Change) -> Bool {
  if change.value is :deleted {
    not canvas.is_on_board(change.shape) and canvas.standing(change.shape, :deletion)?.by == id
  } else {
    canvas.visible(change.shape, change.value.property())?.by == id
  }
}

// Whether the board names this gesture where the change would show.
spec fn takes_place_of(canvas: Canvas, id: GestureId, change: Change) -> Bool {
  if not canvas.is_on_board(change.shape) {
    canvas.standing(change.shape, :deletion)?.by == id
  } else if change.value is :deleted {
    (any property: Property { canvas.visible(change.shape, property)?.by == id })
      and every property: Property {
        if canvas.visible(change.shape, property) is some(write) { write.by <= id }
      }
  } else {
    canvas.visible(change.shape, change.value.property())?.by == id
  }
}

spec fn is_covered_by(canvas: Canvas, id: GestureId, changes: [Change], other: GestureId) -> Bool {
  not canvas.withdrawn.has(id) and any change in changes {
    not shows(canvas, id, change) and takes_place_of(canvas, other, change)
  }
}

spec fn Effect.is_true_to(self, canvas: Canvas, id: GestureId, changes: [Change]) -> Bool {
  @shown == changes.count(change => shows(canvas, id, change))
    and (every other: GestureId {
      @covered_by.has(other) == is_covered_by(canvas, id, changes, other)
    })
    and every i in 1..@covered_by.size { @covered_by[i - 1] < @covered_by[i] }
}

spec fn holds_all(canvas: Canvas, id: GestureId, changes: [Change]) -> Bool {
  every change in changes {
    canvas.holds(change.shape, change.value.property(), write_of(id, change))
  }
}

// `mentions` has the shapes that were looked up before. Each is looked up once, since that may
// search through all of its undone changes.
fn effect_of(
  id: GestureId,
  changes: [Change],
  canvas: Canvas,
  edit mentions: Map<Text, Mention>,
) -> Effect {
  proved require canvas.is_complete() and are_true_to(mentions, canvas)
  claim are_true_to(mentions, canvas)

  claim result.is_true_to(canvas, id, changes)

  stands = not canvas.withdrawn.has(id)
  var shown = 0, covered_by = List<GestureId>()
  for at, change in changes {
    invariant are_true_to(mentions, canvas)
    invariant shown == changes[..at].count(each => shows(canvas, id, each))
    invariant every other: GestureId {
      covered_by.has(other) == is_covered_by(canvas, id, changes[..at], other)
    }

    mention = mentions.get_or_insert_by(change.shape, () => mention_of(canvas, change.shape))
    proof mention_decides(mention, canvas, id, change)
    proof one_more_change(canvas, id, changes, at)
    named = mention.gesture_for(change.value.property()) else continue
    if named == id and (mention is :deletion(_)) == (change.value is :deleted) {
      shown += 1
    } else if stands and covered_by.last() != named {
      covered_by.push(named)
    }
  }

  // Sorting by time is much quicker on a long list, and leaves only the ties for the full sort.
  covered_by.sort_by_int(gesture => gesture.time)
  covered_by.sort()
  covered_by.dedup()
  Effect { shown, covered_by }
}

proof fn mention_decides(mention: Mention, canvas: Canvas, id: GestureId, change: Change) {
  require mention.is_true_to(canvas, change.shape)
  claim every other: GestureId {
    takes_place_of(canvas, other, change) == (mention.gesture_for(change.value.property()) == other)
  }

  claim shows(canvas, id, change)
    == (mention.gesture_for(change.value.property()) == id
      and (mention is :deletion(_)) == (change.value is :deleted))
}

proof fn one_more_change(canvas: Canvas, id: GestureId, changes: [Change], at: Size) {
  require at < changes.size
  claim every other: GestureId {
    is_covered_by(canvas, id, changes[..at + 1], other)
      == (is_covered_by(canvas, id, changes[..at], other)
        or is_covered_by(canvas, id, [changes[at]], other))
  }
}

// Nothing of a standing gesture goes missing unexplained, or is said to be under an earlier one.
pub proof fn covering_is_explained(
  effect: Effect,
  canvas: Canvas,
  id: GestureId,
  changes: [Change],
) {
  require canvas.is_complete() and holds_all(canvas, id, changes) and not canvas.withdrawn.has(id)
  require effect.is_true_to(canvas, id, changes)
  claim (effect.shown == changes.size) == effect.covered_by.is_empty()
  claim every other in effect.covered_by { other >= id }

  if changes.first_where(each => not shows(canvas, id, each)) is some(change) {
    something_takes_its_place(canvas, id, change)
    prove any other: GestureId { is_covered_by(canvas, id, changes, other) }
  }

  prove every change in changes {
    every other: GestureId {
      if takes_place_of(canvas, other, change) { other >= id }
    }
  } by {
    something_takes_its_place(canvas, id, change)
  }
}

proof fn something_takes_its_place(canvas: Canvas, id: GestureId, change: Change) {
  require canvas.is_complete()
    and canvas.stands(change.shape, change.value.property(), write_of(id, change))
  claim any other: GestureId { takes_place_of(canvas, other, change) }
  claim every other: GestureId {
    if takes_place_of(canvas, other, change) { other >= id }
  }

  mention = mention_of(canvas, change.shape)
  prove mention.gesture_for(change.value.property()) is some(named) and named >= id
}

// The gestures that a board names for one shape.
type Mention =
  | row(position: GestureId, color: GestureId, group: GestureId)
  | deletion(GestureId)
  | absent

spec fn are_true_to(mentions: Map<Text, Mention>, canvas: Canvas) -> Bool {
  every shape, mention in mentions { mention.is_true_to(canvas, shape) }
}

spec fn Mention.is_true_to(self, canvas: Canvas, shape: Text) -> Bool {
  match self {
    :row(position, color, group) => canvas.is_on_board(shape)
      and canvas.visible(shape, :position)?.by == position
      and canvas.visible(shape, :color)?.by == color
      and canvas.visible(shape, :group)?.by == group
    :deletion(by) => not canvas.is_on_board(shape) and canvas.standing(shape, :deletion)?.by == by
    :absent => not canvas.is_on_board(shape) and canvas.standing(shape, :deletion) is none
  }
}

fn mention_of(canvas: Canvas, shape: Text) -> Mention {
  proved require canvas.is_complete()
  claim result.is_true_to(canvas, shape)

  if not canvas.is_on_board(shape) {
    return :deletion(canvas.standing(shape, :deletion)?.by else return :absent)
  }

  :row(
    responsible(canvas, shape, :position),
    responsible(canvas, shape, :color),
    responsible(canvas, shape, :group),
  )
}

fn responsible(canvas: Canvas, shape: Text, property: Property) -> GestureId {
  proved require canvas.visible(shape, property) is not none  // This rules out the panic.

  canvas.visible(shape, property)?.by else panic("a shape is added with all its properties")
}

// Returns the gesture that's named where a change to this property would show.
fn Mention.gesture_for(self, property: Property) -> GestureId? {
  match self {
    :row(position, color, group) => match property {
      :position => position
      :color => color
      :group => group
      :deletion => max(position, max(color, group))
    }
    :deletion(by) => by
    :absent => none
  }
}
