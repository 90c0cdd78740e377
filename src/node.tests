import ./rationing { events_per_round }

fn Node.paint(edit self, color: Str) {
  changes = ["box", "dot"].map(shape => Change { shape, value: :color(color), origin: :add })
  _ = @act(:make(Frozen.of(changes), "color box dot {color}"))
}

// Returns the color of both shapes, which are always painted together.
fn Node.color(self) -> Text? {
  box = @replica.canvas.visible("box", :color)
  expect box == @replica.canvas.visible("dot", :color)
  :color(color) = (try box).value else return none
  color
}

fn Node.receive_all(edit self, envelopes: [Envelope]) {
  for envelope in envelopes {
    if envelope.to == @replica.owner { @receive(envelope.from, envelope.message, :in_full) }
  }
}

fn Node.catch_up_with(edit self, edit peer: Node) {
  @gossip()
  peer.receive_all(@take_outbox())
  @receive_all(peer.take_outbox())
}

test "an undo that overtakes its gesture waits for it, and repeats are ignored" {
  var ann = Node.start(0, 2), bo = Node.start(1, 2)
  ann.paint("red")
  ann.paint("blue")
  _ = ann.act(:undo(none, joins_last: false))
  sent = ann.take_outbox()
  bo.receive_all(sent[1..].reversed())
  expect bo.color() is none

  bo.receive_all(sent + sent)
  expect bo.color() == "red" and bo.progress() == [3, 0]
}

test "a gesture waits for the other people's gestures that its author had seen" {
  var ann = Node.start(0, 3), bo = Node.start(1, 3), cy = Node.start(2, 3)
  ann.paint("red")
  from_ann = ann.take_outbox()
  bo.receive_all(from_ann)
  bo.paint("blue")
  cy.receive_all(bo.take_outbox())
  expect cy.color() is none

  cy.receive_all(from_ann)
  expect cy.color() == "blue"
}

test "gossip fetches a lost gesture from someone other than its author" {
  var ann = Node.start(0, 3), bo = Node.start(1, 3), cy = Node.start(2, 3)
  ann.paint("red")
  bo.receive_all(ann.take_outbox())
  cy.catch_up_with(edit bo)
  expect cy.color() == "red"
}

test "a long backlog arrives a part at a time" {
  var ann = Node.start(0, 2), bo = Node.start(1, 2)
  for shade in 0..=max_answer_per_author { ann.paint("gray{shade}") }
  _ = ann.take_outbox()
  bo.catch_up_with(edit ann)
  expect bo.progress() == [max_answer_per_author, 0]

  bo.catch_up_with(edit ann)
  expect bo.color() == "gray{max_answer_per_author}"
}

test "a node that has used its ration answers one peer a round, and each in turn" {
  var ann = Node.start(0, 40), lucky = Set<Person>()
  for shade in 0..max_answer_per_author { ann.paint("gray{shade}") }
  nothing = Message.summary(Frozen.of(List.filled(40, Size(0))))
  for _ in 0..40 {
    ann.gossip()
    _ = ann.take_outbox()
    for peer in 1..40 { ann.receive(peer, nothing, :rationed_in_crowds) }
    answers = ann.take_outbox()
    expect events_per_round <= answers.size <= events_per_round + max_answer_per_author
    lucky.extend(answers.map(envelope => envelope.to))
  }

  expect lucky.size == 39
}

test "the journal brings back the board and both stacks" {
  var ann = Node.start(0, 2), bo = Node.start(1, 2)
  bo.paint("white")
  ann.receive_all(bo.take_outbox())
  for color in ["red", "green", "blue"] { ann.paint(color) }
  _ = ann.act(:undo(none, joins_last: false))
  _ = ann.act(:undo(none, joins_last: false))

  var restarted = Node.recover(0, ann.journal)
  expect restarted.replica == ann.replica and restarted.take_outbox().is_empty()
  expect restarted.act(:redo(none)) is not none and restarted.color() == "green"
}

test "an undo or a redo by number travels, and comes back from the journal" {
  var ann = Node.start(0, 2), bo = Node.start(1, 2)
  for color in ["red", "green", "blue"] { ann.paint(color) }
  for number in [2, 1, 3] { _ = ann.act(:undo(number, joins_last: false)) }
  _ = ann.act(:redo(1))
  bo.receive_all(ann.take_outbox())
  expect bo.color() == "red" and Node.recover(0, ann.journal).replica == ann.replica
}

test "the journal remembers which gestures were undone together" {
  var ann = Node.start(0, 2)
  for color in ["red", "green", "blue"] { ann.paint(color) }
  for joins_last in [false, false, true] { _ = ann.act(:undo(none, joins_last)) }
  restarted = Node.recover(0, ann.journal)
  expect restarted.replica.last_batch().map(id => id.number) == [1, 2]
}
