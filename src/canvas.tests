import ./gestures { Point, Value }

fn id(time: Int, author: Size) -> GestureId { GestureId { time, author, number: time } }

const ann = 0
const bo = 1

// An edit of one of `two_shapes`.
fn change(shape: Str, value: Value) -> Change {
  Change { shape, value, origin: :edit_of(id(1, ann)) }
}

fn paint(shape: Str, color: Str) -> Change { change(shape, :color(color)) }

fn delete(shape: Str) -> Change { change(shape, :deleted) }

fn Canvas.take_in(edit self, gesture: GestureId, take changes: List<Change>) {
  @record(gesture, Frozen.of(changes))
}

// Ann has added a red box and a red dot, at time 1.
fn two_shapes() -> Canvas {
  var canvas = Canvas()
  canvas.take_in(
    id(1, ann),
    ["dot", "box"].flat_map(shape => [
      Change { shape, value: :position(Point { x: 0, y: 0 }), origin: :add },
      Change { shape, value: :color("red"), origin: :add },
    ]),
  )
  canvas
}

fn Canvas.color(self, shape: Str) -> Text? {
  :color(color) = (try @visible(shape, :color)).value else return none
  color
}

test "withdrawing a gesture spares a later change, and reverses the rest" {
  var canvas = two_shapes()
  canvas.take_in(id(2, ann), [paint("box", "green"), paint("dot", "green")])
  canvas.take_in(id(3, bo), [paint("box", "blue")])
  canvas.withdraw(id(2, ann))
  expect canvas.color("box") == "blue" and canvas.color("dot") == "red"

  // Bo painted over green, but green has been withdrawn since.
  canvas.withdraw(id(3, bo))
  expect canvas.color("box") == "red"
}

test "a restored gesture goes back beneath later ones" {
  var canvas = two_shapes()
  canvas.take_in(id(2, ann), [paint("box", "green"), paint("dot", "green")])
  canvas.withdraw(id(2, ann))
  canvas.take_in(id(3, bo), [paint("box", "blue")])
  canvas.restore(id(2, ann))
  expect canvas.color("box") == "blue" and canvas.color("dot") == "green"
}

test "a shape outlives its add for as long as someone's work on it stands" {
  var canvas = two_shapes()
  canvas.take_in(id(2, bo), [paint("box", "blue")])
  canvas.withdraw(id(1, ann))
  expect canvas.color("box") == "blue" and not canvas.is_on_board("dot")
  expect canvas.visible("box", :position)?.by == id(1, ann)

  canvas.withdraw(id(2, bo))
  expect not canvas.is_on_board("box")
}

test "a deletion hides earlier work until it's withdrawn, and gives way to later work" {
  var canvas = two_shapes()
  canvas.take_in(id(2, ann), [delete("box"), delete("dot")])
  expect canvas.color("box") is none and canvas.color("dot") is none

  canvas.withdraw(id(2, ann))
  expect canvas.color("box") == "red" and canvas.color("dot") == "red"

  canvas.take_in(id(3, bo), [paint("box", "blue")])
  canvas.restore(id(2, ann))
  expect canvas.color("box") == "blue" and canvas.color("dot") is none
}

test "shapes are named in order" { expect two_shapes().names() == ["box", "dot"] }

test "a shape that has outlived two adds shows the one that was worked on" {
  var canvas = two_shapes()
  canvas.take_in(id(2, bo), [Change { shape: "box", value: :color("teal"), origin: :add }])
  canvas.take_in(id(3, bo), [
    Change { shape: "box", value: :group("pair"), origin: :edit_of(id(2, bo)) },
  ])
  canvas.withdraw(id(2, bo))
  expect canvas.color("box") == "teal"

  canvas.withdraw(id(1, ann))
  expect canvas.color("box") == "teal"
}

test "deleting a shape, adding its name again and undoing both leaves it as it was" {
  var canvas = two_shapes()
  canvas.take_in(id(2, bo), [change("box", :group("pair"))])
  canvas.withdraw(id(1, ann))
  canvas.take_in(id(3, bo), [delete("box")])
  canvas.take_in(id(4, bo), [Change { shape: "box", value: :color("teal"), origin: :add }])
  canvas.withdraw(id(4, bo))
  canvas.withdraw(id(3, bo))
  expect canvas.color("box") == "red"

  // Nor does more work on the shape bring the undone color back.
  expect canvas.current_add("box") == id(1, ann)
  canvas.take_in(id(5, bo), [change("box", :group(none))])
  expect canvas.color("box") == "red"
}
