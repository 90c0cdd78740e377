fn Replica.paint(edit self, color: Str) -> Action {
  change = Change { shape: "box", value: :color(color), origin: :add }
  @make(Frozen.of([change]), "color box {color}")
}

fn Replica.color(self) -> Text? {
  :color(color) = (try @canvas.visible("box", :color)).value else return none
  color
}

test "undo goes back through my gestures, and redo comes forward again" {
  var ann = Replica(0)
  for color in ["red", "green", "blue"] { _ = ann.paint(color) }
  expect ann.undo()?.gesture.number == 3 and ann.color() == "green"
  expect ann.undo()?.gesture.number == 2 and ann.color() == "red"
  expect ann.redo()?.gesture.number == 2 and ann.color() == "green"
  expect ann.redo()?.gesture.number == 3 and ann.color() == "blue"
  expect ann.redo() is none
}

test "undo skips other people's gestures" {
  var ann = Replica(0), bo = Replica(1)
  bo.apply(ann.paint("red"))
  expect bo.undo() is none

  ann.apply(bo.paint("blue"))
  expect ann.undo()?.gesture.author == 0 and ann.color() == "blue"
  expect ann.undo() is none
}

test "my new gesture ends my chance to redo, but someone else's doesn't" {
  var ann = Replica(0), bo = Replica(1)
  _ = ann.paint("red")
  _ = ann.undo()
  ann.apply(bo.paint("blue"))
  expect ann.redo_stack.size == 1

  expect ann.paint("green").gesture.number == 2
  expect ann.redo() is none
}

test "a gesture covers all that its author has seen" {
  var ann = Replica(0), bo = Replica(1)
  for color in ["red", "green"] { ann.apply(bo.paint(color)) }
  bo.apply(ann.paint("blue"))
  expect ann.color() == "blue" and bo.color() == "blue"
}

fn painted(colors: [Str]) -> Replica {
  var ann = Replica(0)
  for color in colors { _ = ann.paint(color) }
  ann
}

test "a number takes just that gesture, and only if there's something to do" {
  var ann = painted(["red", "green", "blue"])
  expect ann.undo(each(-1, 0, 4)) is none and ann.redo(2) is none
  expect ann.undo(2)?.gesture.number == 2 and ann.color() == "blue"
  expect ann.undo(2) is none
  expect ann.undo()?.gesture.number == 3 and ann.color() == "red"
}

test "a gesture can be redone by number after a new one, and goes back to its old place" {
  var ann = painted(["red", "green"])
  _ = ann.undo()
  _ = ann.paint("blue")
  expect ann.redo(2)?.gesture.number == 2 and ann.color() == "blue"
  expect ann.undo()?.gesture.number == 3 and ann.color() == "green"
}

test "a plain redo takes the most recently undone of those that still are" {
  var ann = painted(["red", "green", "blue", "pink"])
  for number in [3, 1, 4, 2] { _ = ann.undo(number) }
  _ = ann.redo(4)
  for number in [2, 1, 3] { expect ann.redo()?.gesture.number == number }
  expect ann.redo() is none and ann.undo()?.gesture.number == 4
}

fn Replica.last_numbers(self) -> List<Int> { @last_batch().map(id => id.number) }

test "a batch is what one undo took, less what has been redone" {
  var ann = painted(["red", "green", "blue", "pink", "teal"])
  expect ann.last_batch().is_empty()

  for joins_last in [false, true, false, true, true] { _ = ann.undo(none, joins_last) }
  expect ann.last_numbers() == [1, 2, 3]

  // With its first gesture gone, the batch still doesn't run into the one beneath.
  _ = ann.redo(3)
  expect ann.last_numbers() == [1, 2]

  _ = ann.undo(3)
  expect ann.last_numbers() == [3]

  for number in [3, 2, 1] { _ = ann.redo(number) }
  expect ann.last_numbers() == [4, 5]
}
