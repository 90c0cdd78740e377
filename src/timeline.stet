// Lists the gestures that a person has made, and says how much of each their board shows. It's all
// worked out when it's asked for, from the journal and the canvas, so it can't go stale.
import ./canvas { Canvas }
import ./gestures { Change, GestureId, Property }
import ./node { Node }

pub data Entry { gesture: GestureId, words: Text, is_undone: Bool, changes: Size, effect: Effect }

// How many of a gesture's changes show and, if it stands, what the board names in place of the
// rest.
pub data Effect { shown: Size, covered_by: List<GestureId> }

// Returns the owner's gestures, oldest first, or just those that touched one shape.
pub fn entries(node: Node, only_shape: Text?) -> List<Entry> {
  proved require node.replica.canvas.is_complete()

  canvas = node.replica.canvas
  var listed = List<Entry>(), mentions = Map<Text, Mention>()
  for event in node.journal.by_author[node.replica.owner] {
    invariant are_true_to(mentions, canvas)

    :made(changes, words) = event.action.step else continue
    if only_shape is some(shape) and not changes.any(change => change.shape == shape) { continue }

    gesture = event.action.gesture
    listed.push(Entry {
      gesture,
      words,
      is_undone: canvas.withdrawn.has(gesture),
      changes: changes.size,
      effect: effect_of(gesture, changes, canvas, edit mentions),
    })
  }

  listed
}

// Whether the board names the gesture for this property, or for this deletion.
spec fn shows(canvas: Canvas, id: GestureId, change: Change) -> Bool {
  if change.value is :deleted {
    not canvas.is_on_board(change.shape) and canvas.standing(change.shape, :deletion)?.by == id
  } else {
    canvas.visible(change.shape, change.value.property())?.by == id
  }
}

// Whether the board names this gesture where the change would show.
spec fn takes_place_of(canvas: Canvas, id: GestureId, change: Change) -> Bool {
  if not canvas.is_on_board(change.shape) {
    canvas.standing(change.shape, :deletion)?.by == id
  } else if change.value is :deleted {
    (any property: Property { canvas.visible(change.shape, property)?.by == id })
      and every property: Property {
        if canvas.visible(change.shape, property) is some(write) { write.by <= id }
      }
  } else {
    canvas.visible(change.shape, change.value.property())?.by == id
  }
}

// `mentions` has the shapes that were looked up before. Each is looked up once, since that may
// search through all of its undone changes.
fn effect_of(
  id: GestureId,
  changes: [Change],
  canvas: Canvas,
  edit mentions: Map<Text, Mention>,
) -> Effect {
  proved require canvas.is_complete() and are_true_to(mentions, canvas)
  claim are_true_to(mentions, canvas)

  claim result.shown == changes.count(change => shows(canvas, id, change))
  claim every other: GestureId {
    result.covered_by.has(other)
      == (not canvas.withdrawn.has(id) and any change in changes {
        not shows(canvas, id, change) and takes_place_of(canvas, other, change)
      })
  }

  claim every i in 1..result.covered_by.size { result.covered_by[i - 1] < result.covered_by[i] }

  stands = not canvas.withdrawn.has(id)
  var shown = 0, covered_by = List<GestureId>()
  for change in changes {
    mention = mentions.get_or_insert_by(change.shape, () => mention_of(canvas, change.shape))
    named = mention.gesture_for(change.value.property()) else continue
    if named == id and (mention is :deletion(_)) == (change.value is :deleted) {
      shown += 1
    } else if stands and covered_by.last() != named {
      covered_by.push(named)
    }
  }

  // Sorting by time is much quicker on a long list, and leaves only the ties for the full sort.
  covered_by.sort_by_int(gesture => gesture.time)
  covered_by.sort()
  covered_by.dedup()
  Effect { shown, covered_by }
}

// The gestures that a board names for one shape.
type Mention =
  | row(position: GestureId, color: GestureId, group: GestureId)
  | deletion(GestureId)
  | absent

spec fn are_true_to(mentions: Map<Text, Mention>, canvas: Canvas) -> Bool {
  every shape, mention in mentions { mention.is_true_to(canvas, shape) }
}

spec fn Mention.is_true_to(self, canvas: Canvas, shape: Text) -> Bool {
  match self {
    :row(position, color, group) => canvas.is_on_board(shape)
      and canvas.visible(shape, :position)?.by == position
      and canvas.visible(shape, :color)?.by == color
      and canvas.visible(shape, :group)?.by == group
    :deletion(by) => not canvas.is_on_board(shape) and canvas.standing(shape, :deletion)?.by == by
    :absent => not canvas.is_on_board(shape) and canvas.standing(shape, :deletion) is none
  }
}

fn mention_of(canvas: Canvas, shape: Text) -> Mention {
  proved require canvas.is_complete()
  claim result.is_true_to(canvas, shape)

  if not canvas.is_on_board(shape) {
    return :deletion(canvas.standing(shape, :deletion)?.by else return :absent)
  }

  :row(
    responsible(canvas, shape, :position),
    responsible(canvas, shape, :color),
    responsible(canvas, shape, :group),
  )
}

fn responsible(canvas: Canvas, shape: Text, property: Property) -> GestureId {
  proved require canvas.visible(shape, property) is not none  // This rules out the panic.

  canvas.visible(shape, property)?.by else panic("a shape is created with all its properties")
}

// Returns the gesture that's named where a change to this property would show.
fn Mention.gesture_for(self, property: Property) -> GestureId? {
  match self {
    :row(position, color, group) => match property {
      :position => position
      :color => color
      :group => group
      :deletion => max(position, max(color, group))
    }
    :deletion(by) => by
    :absent => none
  }
}
