// Which shapes a board shows in each group, so that naming a group needn't look at every shape.
// It's brought up to date from the journal when a group is named, and costs nothing until then.
import ./canvas { Canvas }
import ./journal { Event }

pub type Groups {
  pub readonly events_read: Size = 0,
  by_shape: Map<Text, Text> = Map(),
  by_name: Map<Text, Set<Text>> = Map(),
}
  claim every name: Text, shape: Text {
    (@by_name.get(name) is some(members) and members.has(shape)) == (@by_shape.get(shape) == name)
  }

pub fn Groups.new() -> Groups { Groups {} }

pub spec fn Groups.is_true_to(self, canvas: Canvas) -> Bool {
  every shape: Text { @by_shape.get(shape) == group_of(canvas, shape) }
}

// It's only out of date for shapes that the gesture of an unread event touches.
pub spec fn Groups.follows(self, canvas: Canvas, events: [Frozen<Event>]) -> Bool {
  @events_read <= events.size and every shape: Text {
    @by_shape.get(shape) == group_of(canvas, shape)
      or any event in events[@events_read..] { canvas.touches(event.action.gesture, shape) }
  }
}

fn group_of(canvas: Canvas, shape: Text) -> Text? {
  :group(name) = (try canvas.visible(shape, :group)).value else return none
  name
}

// Returns the group's shapes, in order.
pub fn Groups.members(self, name: Text) -> List<Text> {
  claim every shape: Text { result.has(shape) == (@by_shape.get(shape) == name) }

  (@by_name.get(name) else return []).keys().sorted()
}

// `events` is the whole journal that the canvas comes from.
pub fn Groups.catch_up(edit self, canvas: Canvas, events: [Frozen<Event>]) {
  proved require canvas.is_complete() and @follows(canvas, events)
  claim @is_true_to(canvas) and @events_read == events.size

  // After many changes, it's quicker to look at each shape once.
  unread = events[@events_read..]
  if unread.sum(event => canvas.changes_of(event.action.gesture).size) > canvas.name_count() {
    for shape in canvas.names() { @look_at(shape, canvas) }
  } else {
    for event in unread {
      for change in canvas.changes_of(event.action.gesture) { @look_at(change.shape, canvas) }
    }
  }

  @events_read = events.size
}

fn Groups.look_at(edit self, shape: Text, canvas: Canvas) {
  claim @by_shape.get(shape) == group_of(canvas, shape)
  claim every other: Text {
    other == shape or @by_shape.get(other) == (old @by_shape).get(other)
  }

  shown = group_of(canvas, shape)
  if @by_shape.get(shape) == shown { return }
  if @by_shape.swap_remove(shape) is some(name) { _ = @by_name[name].swap_remove(shape) }
  if shown is some(name) {
    @by_shape[shape] = name
    @by_name.get_or_insert(name, Set()).add(shape)
  }
}
