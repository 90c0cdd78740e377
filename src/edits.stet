// Turns what a person asks for into a gesture's changes, going by the board that they see. The
// changes name each shape and its new value, so they mean the same on every node.
import ./canvas { Canvas }
import ./gestures { Change, Point, Value, adds_shape }
import ./groups { Groups }

pub type Target = shape(Text) | group(Text)

pub type Operation = move_by(Point) | color(Text) | group(Text) | ungroup | delete

pub type Edit = add(shape: Text, at: Point, color: Text) | change(List<Target>, Operation)

pub type Refusal = name_in_use(Text) | no_such_shape(Text) | no_such_group(Text) | too_far(Text)

pub fn Edit.names_a_group(self) -> Bool {
  self is :change(targets, _) and targets.any(target => target is :group(_))
}

// An edit that can't be made to all of its targets is refused as a whole.
pub fn changes_for(request: Edit, canvas: Canvas, groups: Groups) -> Frozen<List<Change>> {
  proved require canvas.is_complete()
  proved require if request.names_a_group() { groups.is_true_to(canvas) }
  claim if succeeds { canvas.allows(result) }

  claim if succeeds and request is :add(shape, _, _) {
    adds_shape(result, shape) and every change in result { change.shape == shape }
  }

  // One gesture changes every shape that a target covers, and no other.
  claim if succeeds and request is :change(targets, _) {
    every shape: Text {
      (any change in result { change.shape == shape })
        == any target in targets { covers(target, shape, canvas) }
    }
  }

  // It sets the values that were asked for, and is refused only when it can't.
  claim if succeeds {
    every change in result { asks_for(request, change, canvas) }
  }

  claim succeeds == is_possible(request, canvas)

  changes = match request {
    :add(shape, at, color) => {
      if canvas.is_on_board(shape) { fail Refusal.name_in_use(shape) }
      values: List<Value> = [:position(at), :color(color), :group(none)]
      values.map(value => Change { shape, value, origin: :add })
    }
    :change(targets, operation) => selection(targets, canvas, groups).map(shape => {
      add = canvas.current_add(shape) else panic("a selected shape is on the board")
      Change { shape, value: new_value(shape, operation, canvas), origin: :edit_of(add) }
    })
  }

  Frozen.of(changes)
}

spec fn asks_for(request: Edit, change: Change, canvas: Canvas) -> Bool {
  value = change.value
  match request {
    :add(_, at, color) => value == :position(at) or value == :color(color) or value == :group(none)
    :change(_, :move_by(offset)) => canvas.visible(change.shape, :position)?.value
        is some(:position(from))
      and value is :position(to)
      and to.x - from.x == offset.x
      and to.y - from.y == offset.y
    :change(_, :color(color)) => value == :color(color)
    :change(_, :group(name)) => value == :group(name)
    :change(_, :ungroup) => value == :group(none)
    :change(_, :delete) => value == :deleted
  }
}

spec fn is_possible(request: Edit, canvas: Canvas) -> Bool {
  match request {
    :add(shape, _, _) => not canvas.is_on_board(shape)
    :change(targets, operation) => every target in targets {
      exists(target, canvas) and every shape: Text {
        if covers(target, shape, canvas) { stays_in_range(shape, operation, canvas) }
      }
    }
  }
}

spec fn exists(target: Target, canvas: Canvas) -> Bool {
  any shape: Text { covers(target, shape, canvas) }
}

spec fn stays_in_range(shape: Text, operation: Operation, canvas: Canvas) -> Bool {
  if operation is :move_by(offset)
      and canvas.visible(shape, :position)?.value is some(:position(from)) {
    Int.min_value() <= from.x + offset.x <= Int.max_value()
      and Int.min_value() <= from.y + offset.y <= Int.max_value()
  }
}

spec fn covers(target: Target, shape: Text, canvas: Canvas) -> Bool {
  canvas.is_on_board(shape) and match target {
    :shape(name) => name == shape
    :group(name) => canvas.visible(shape, :group)?.value == :group(name)
  }
}

// A shape is selected once, however many of the targets cover it.
fn selection(targets: [Target], canvas: Canvas, groups: Groups) -> Set<Text> {
  proved require every target in targets { target is :shape(_) or groups.is_true_to(canvas) }
  claim if succeeds {
    every shape: Text {
      result.has(shape) == any target in targets { covers(target, shape, canvas) }
    }
  }

  claim succeeds == every target in targets { exists(target, canvas) }

  var shapes = Set<Text>()
  for target in targets {
    match target {
      :shape(name) => {
        if not canvas.is_on_board(name) { fail Refusal.no_such_shape(name) }
        shapes.add(name)
      }
      :group(name) => {
        members = groups.members(name)
        if members.is_empty() { fail Refusal.no_such_group(name) }
        shapes.extend(members)
      }
    }
  }

  shapes
}

fn new_value(shape: Text, operation: Operation, canvas: Canvas) -> Value {
  // This rules out the panic.
  proved require canvas.visible(shape, :position)?.value is some(:position(_))

  match operation {
    :move_by(offset) => {
      some(:position(from)) = canvas.visible(shape, :position)?.value
        else panic("a shape's add arrives before any other change to it")
      :position(moved(from, offset) else fail Refusal.too_far(shape))
    }
    :color(color) => :color(color)
    :group(name) => :group(name)
    :ungroup => :group(none)
    :delete => :deleted
  }
}

fn moved(from: Point, offset: Point) -> Point? {
  Point { x: try from.x.checked_add(offset.x), y: try from.y.checked_add(offset.y) }
}
