import ./gestures { Point }

const colors = Topic.changes_to(:color)

fn paint(time: Int, author: Size, color: Str) -> Write {
  origin = Origin.edit_of(GestureId { time: 0, author: 0, number: 1 })
  Write { by: GestureId { time, author, number: 1 }, value: :color(color), origin }
}

// Each write is a gesture on the box.
fn ledger_of(writes: [Write]) -> Ledger {
  var ledger = Ledger()
  for write in writes {
    change = Change { shape: "box", value: write.value, origin: write.origin }
    ledger.record(write.by, Frozen.of([change]))
  }

  ledger
}

test "the latest write wins in any order of arrival, and a tie goes to the later person" {
  (red, green, blue) = (paint(1, 2, "red"), paint(2, 0, "green"), paint(2, 1, "blue"))
  arrivals = each([red, green, blue], [blue, green, red], [green, blue, red], [blue, red, green])
  expect ledger_of(arrivals).standing("box", colors, Set()) == blue
}

test "withdrawing a write uncovers the one beneath" {
  (red, blue) = (paint(1, 0, "red"), paint(2, 1, "blue"))
  ledger = ledger_of([red, blue])
  expect ledger.standing("box", colors, Set.of([blue.by])) == red
  expect ledger.standing("box", colors, Set.of([red.by])) == blue
  expect ledger.standing("box", colors, Set.of([red.by, blue.by])) is none
}

test "an add's value is found beneath later ones" {
  red = Write { ..paint(1, 0, "red"), origin: :add }
  teal = Write { ..paint(3, 0, "teal"), origin: :add }
  blue = paint(2, 1, "blue")
  ledger = ledger_of([blue, teal, red])
  expect ledger.write_of_add("box", :color, red.by) == red
  expect ledger.write_of_add("box", :color, teal.by) == teal
  expect ledger.write_of_add("box", :color, blue.by) is none
}

test "a shelved gesture is still known, and goes back to its old place" {
  red = Write { ..paint(1, 0, "red"), origin: :add }
  (green, blue) = (paint(2, 0, "green"), paint(3, 1, "blue"))
  var ledger = ledger_of([red, green, blue])
  for write in [green, red] { ledger.shelve(write.by) }
  expect ledger.standing("box", colors, Set.of([red.by, green.by, blue.by])) is none
  expect ledger.write_of_add("box", :color, red.by) == red

  for write in [green, red] { ledger.unshelve(write.by) }
  expect ledger.standing("box", colors, Set()) == blue
  expect ledger.standing("box", colors, Set.of([blue.by])) == green
}

test "the adds are searched like any property, and leave out moves" {
  position = Value.position(Point { x: 0, y: 0 })
  adds = [1, 2].map(time => Write { ..paint(time, 0, ""), value: position, origin: :add })
  move = Write { ..paint(3, 0, ""), value: position }
  ledger = ledger_of(adds + [move])
  expect ledger.standing("box", :changes_to(:position), Set()) == move
  expect ledger.standing("box", :adds, Set()) == adds[1]
  expect ledger.standing("box", :adds, Set.of([adds[1].by])) == adds[0]
}
