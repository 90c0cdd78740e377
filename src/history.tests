import ./helpers { request_in }

// Carries out these lines on a node that works alone.
fn alone(lines: [Str]) -> Node {
  var node = Node.start(0, 1)
  for line in lines {
    match request_in(line) {
      :gesture(wanted, words) => _ = node.act(:make(node.changes_for(wanted), words))
      :undo_latest(1) => expect node.act(:undo(none, joins_last: false)) is not none
      :redo_latest => expect node.act(:redo(none)) is not none
      :undo(name) => expect node.act(:undo(name.number, joins_last: false)) is not none
      :redo(name) => expect node.act(:redo(name.number)) is not none
      :undo_latest(_) | :history(_) => panic("it's a single action")
    }
  }

  node
}

// Returns how many of the gesture's changes show, of how many, and the numbers of what covers it.
fn tally(node: Node, number: Int) -> (Int, Int, List<Int>) {
  entry = entries(node, none)[number - 1]
  (entry.effect.shown, entry.changes, entry.effect.covered_by.map(id => id.number))
}

const two_shapes: [Str] = ["add box at 0 0 red", "add dot at 5 5 red"]

test "what covers a gesture is listed once each, earliest first" {
  node = alone(two_shapes + ["color box dot tan", "color box dot blue", "move box by 1 1"])
  expect tally(node, 1) == (1, 3, [4, 5])
  expect tally(node, 3) == (0, 2, [4])
  expect tally(node, 4) == (2, 2, [])
}

test "a deletion covers all that came before it, earlier deletions too" {
  node = alone(two_shapes + ["delete box dot", "add box at 1 1 tan", "delete box"])
  expect tally(node, 1) == (0, 3, [5])
  expect tally(node, 3) == (1, 2, [5])
}

test "a delete whose shape is on the board is covered by the latest gesture in its row" {
  work = each("move box by 1 1", "color box blue", "ungroup box")
  expect tally(alone(two_shapes + ["delete box", "add box at 1 1 tan", work]), 3) == (0, 1, [5])
}

test "an undone add shows only while later work stands on it" {
  node = alone(two_shapes + ["move box by 1 1", "undo ann#1", "undo ann#2"])
  expect entries(node, none).map(entry => entry.is_undone) == [true, true, false]
  expect tally(node, 1).0 == 2 and tally(node, 2).0 == 0
}

test "a shape keeps the entries that touched it, also through a group, just as they were" {
  node = alone(two_shapes + ["group box dot as @g", "color dot blue", "delete @g", "undo"])
  whole = entries(node, none)
  expect entries(node, "box") == [whole[0], whole[2], whole[4]]
  expect whole[4].words == "delete @g" and entries(node, "cloud").is_empty()
}
