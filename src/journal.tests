import ./gestures { GestureId }

fn event(author: Person, after: Progress) -> Frozen<Event> {
  gesture = GestureId { time: 1, author, number: 1 }
  Frozen.of(Event { action: Action { gesture, step: :undone(false) }, after })
}

// The journal has two of Ann's actions and one of Bo's.
fn is_next(author: Person, after: Progress) -> Bool {
  var journal = Journal(3)
  for applied in [event(0, [0, 0, 0]), event(1, [0, 0, 0]), event(0, [1, 1, 0])] {
    journal.add(applied)
  }

  expect journal.progress() == [2, 1, 0]
  journal.is_ready_for(event(author, after).value)
}

test is_next {
  0, [2, 1, 0] => true
  1, [0, 1, 0] => true  // Bo needn't have seen what Ann did.
  2, [2, 1, 0] => true
  0, [1, 1, 0] => false  // It's a repeat.
  0, [3, 1, 0] => false  // One of Ann's is missing.
  1, [2, 1, 1] => false  // Bo had seen one of Cy's.
}
