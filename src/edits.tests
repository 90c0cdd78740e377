import ./gestures { GestureId, Origin }
import ./node { Node }

fn Node.perform(edit self, request: Edit) { _ = @act(:make(@changes_for(request), "")) }

fn point(x: Int, y: Int) -> Point { Point { x, y } }

fn edit_of(number: Int) -> Origin { :edit_of(GestureId { time: number, author: 0, number }) }

// The box and the dot are in the group "pair", and the star is alone.
fn three_shapes() -> Node {
  var ann = Node.start(0, 1)
  for x, name in ["box", "dot", "star"] { ann.perform(:add(name, point(x, 0), "red")) }
  ann.perform(:change([:shape("box"), :shape("dot")], :group("pair")))
  ann
}

test "moving a group moves each member once, from where it is" {
  request = Edit.change([:group("pair"), :shape("dot")], :move_by(point(10, -1)))
  var ann = three_shapes()
  expect ann.changes_for(request).value == [
    Change { shape: "box", value: :position(point(10, -1)), origin: edit_of(1) },
    Change { shape: "dot", value: :position(point(11, -1)), origin: edit_of(2) },
  ]
}

test "a group leaves out shapes that were deleted or ungrouped" {
  var ann = three_shapes()
  ann.perform(:change([:shape("box")], each(Operation.delete, Operation.ungroup)))
  expect ann.changes_for(:change([:group("pair")], :color("blue"))).value
    == [Change { shape: "dot", value: :color("blue"), origin: edit_of(2) }]
}

test "an edit that can't be made to every target is refused" {
  var ann = three_shapes()
  expect ann.changes_for(:add("box", point(0, 0), "red")) fails :name_in_use("box")
  expect ann.changes_for(:change([:shape("box"), :shape("x")], :delete)) fails :no_such_shape("x")
  expect ann.changes_for(:change([:group("box")], :ungroup)) fails :no_such_group("box")
  far = Operation.move_by(point(Int.max_value(), 0))
  expect ann.changes_for(:change([:group("pair")], far)) fails :too_far("dot")
}

test "a deleted shape's name can be used again, and the new shape inherits nothing" {
  var ann = three_shapes()
  ann.perform(:change([:shape("box")], :delete))
  ann.perform(:add("box", point(7, 7), "blue"))
  expect ann.replica.canvas.visible("box", :position)?.value == :position(point(7, 7))
  expect ann.replica.canvas.visible("box", :group)?.value == :group(none)
}
