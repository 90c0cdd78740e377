fn paint(time: Int, author: Size, color: Str) -> Write {
  origin = Origin.edit_of(GestureId { time: 0, author: 0, number: 1 })
  Write { by: GestureId { time, author, number: 1 }, value: :color(color), origin }
}

fn register_of(writes: [Write]) -> Register {
  var register = Register()
  for write in writes { register.add(write) }
  register
}

test "the latest write wins in any order of arrival, and a tie goes to the later person" {
  (red, green, blue) = (paint(1, 2, "red"), paint(2, 0, "green"), paint(2, 1, "blue"))
  arrivals = each([red, green, blue], [blue, green, red], [green, blue, red], [blue, red, green])
  expect register_of(arrivals).standing(Set()) == blue
}

test "withdrawing a write uncovers the one beneath" {
  (red, blue) = (paint(1, 0, "red"), paint(2, 1, "blue"))
  register = register_of([red, blue])
  expect register.standing(Set.of([blue.by])) == red
  expect register.standing(Set.of([red.by])) == blue
  expect register.standing(Set.of([red.by, blue.by])) is none
}

test "the initial value is found beneath later ones" {
  red = Write { ..paint(1, 0, "red"), origin: :initial }
  teal = Write { ..paint(3, 0, "teal"), origin: :initial }
  blue = paint(2, 1, "blue")
  register = register_of([blue, teal, red])
  expect register.initial(red.by) == red and register.initial(teal.by) == teal
  expect register.initial(blue.by) is none
}
