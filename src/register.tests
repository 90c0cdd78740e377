type Move = add(time: u8, at: u8) | remove(time: u8)

// Gestures tie on time, so that the author has to decide.
fn id(time: u8) -> GestureId {
  GestureId { time: time % 16 / 2, author: time % 2, number: 1 }
}

test "a register matches a plain map, in whatever order gestures come and go" (
  moves: List<Move>,
  undone: List<u8>,
) {
  withdrawn = Set.of(undone.map(time => id(time)))
  var register = Register(), plain = Map<GestureId, Size>()
  for move in moves {
    match move {
      :add(time, at) => {
        is_new = plain.put(id(time), at) is none
        expect register.add(Source { by: id(time), at }) == is_new
      }
      :remove(time) => {
        register.remove(id(time))
        _ = plain.swap_remove(id(time))
      }
    }

    latest = plain.keys().filter(by => not withdrawn.has(by)).max()
    expect register.standing(withdrawn) == latest.map(by => Source { by, at: plain[by] })
  }
}
