// Which shapes a board shows in each group, so that naming a group needn't look at every shape.
// It's brought up to date from the journal when a group is named, and costs nothing until then.
import ./canvas { Canvas, other_shapes_look_the_same }
import ./gestures { Change }
import ./journal { Event }
import ./replay { holds_just }
import ./replica { does_just }

pub type Groups {
  pub readonly events_read: Size = 0,
  by_shape: Map<Text, Text> = Map(),
  by_name: Map<Text, Set<Text>> = Map(),
}
  claim every name: Text, shape: Text {
    (@by_name.get(name) is some(members) and members.has(shape)) == (@by_shape.get(shape) == name)
  }

pub fn Groups.new() -> Groups { Groups {} }

pub spec fn Groups.is_true_to(self, canvas: Canvas) -> Bool {
  every shape: Text { @is_right(shape, canvas) }
}

// It's only out of date for shapes that the gesture of an unread event touches.
pub spec fn Groups.follows(self, canvas: Canvas, events: [Frozen<Event>]) -> Bool {
  opaque
  @events_read <= events.size and every shape: Text {
    @is_right(shape, canvas) or is_touched(shape, canvas, events[@events_read..])
  }
}

spec fn Groups.is_right(self, shape: Text, canvas: Canvas) -> Bool {
  every name: Text {
    (@by_shape.get(shape) == name) == (canvas.visible(shape, :group)?.value == :group(name))
  }
}

spec fn is_touched(shape: Text, canvas: Canvas, events: [Frozen<Event>]) -> Bool {
  any event in events { canvas.touches(event.action.gesture, shape) }
}

// Returns the group's shapes, in order.
pub fn Groups.members(self, name: Text) -> List<Text> {
  claim every shape: Text { result.has(shape) == (@by_shape.get(shape) == name) }

  (@by_name.get(name) else return []).keys().sorted()
}

// `events` is the whole journal that the canvas comes from.
pub fn Groups.catch_up(edit self, canvas: Canvas, events: [Frozen<Event>]) {
  proved require @follows(canvas, events)
  claim @is_true_to(canvas) and @events_read == events.size

  // After many changes, it's quicker to look at each shape once.
  unread = events[@events_read..]
  if unread.sum(event => canvas.changes_of(event.action.gesture).size) > canvas.name_count() {
    names = canvas.names()
    for at, shape in names {
      invariant every each: Text { @is_right(each, canvas) or names[at..].has(each) }

      @look_at(shape, canvas)
    }
  } else {
    for at, event in unread {
      invariant every shape: Text {
        @is_right(shape, canvas) or is_touched(shape, canvas, unread[at..])
      }

      @look_at_changes(canvas.changes_of(event.action.gesture), canvas)
    }
  }

  @events_read = events.size
}

fn Groups.look_at_changes(edit self, changes: [Change], canvas: Canvas) {
  claim every change in changes { @is_right(change.shape, canvas) }
  claim every shape: Text {
    if (old self).is_right(shape, canvas) { @is_right(shape, canvas) }
  }

  for change in changes { @look_at(change.shape, canvas) }
}

fn Groups.look_at(edit self, shape: Text, canvas: Canvas) {
  claim @is_right(shape, canvas)
  claim every other: Text {
    other == shape or @by_shape.get(other) == (old @by_shape).get(other)
  }

  shown = if canvas.visible(shape, :group)?.value is some(:group(name)) { name } else { none }
  if @by_shape.get(shape) == shown { return }
  if @by_shape.swap_remove(shape) is some(name) { _ = @by_name[name].swap_remove(shape) }
  if shown is some(name) {
    @by_shape[shape] = name
    @by_name.get_or_insert(name, Set()).add(shape)
  }
}

// Groups that have read nothing yet follow whatever a journal makes.
pub proof fn new_groups_follow(groups: Groups, canvas: Canvas, events: [Frozen<Event>]) {
  require identical(groups, Groups()) and holds_just(canvas, events)
  claim groups.follows(canvas, events)
}

pub proof fn still_follows(
  groups: Groups,
  before: Canvas,
  after: Canvas,
  events: [Frozen<Event>],
  event: Frozen<Event>,
) {
  require groups.follows(before, events) and does_just(event.action, before, after)
  claim groups.follows(after, events + [event])

  spec unread = events[groups.events_read..]
  prove every shape: Text {
    if is_touched(shape, before, unread) { is_touched(shape, after, unread + [event]) }
  }

  prove every shape: Text {
    if groups.is_right(shape, before) and not after.touches(event.action.gesture, shape) {
      groups.is_right(shape, after)
    }
  } by {
    other_shapes_look_the_same(before, after, event.action.gesture, shape)
  }
}
