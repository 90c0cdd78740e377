// Checks for harm in random sessions. None of them asks the model, which could share a mistake in
// the rules. The trials in session.tests make the `pub` ones too, as they go.
import random { Rng }
import ./boards
import ./cluster { Cluster }
import ./gestures { Person, Property }
import ./helpers { board_of, play, running, unmarked_box }
import ./network { Conditions, Delay }
import ./node { Node }
import ./rough { Weather, opening, rough_line, rough_request }
import ./script { Request }
import ./session { Outcome }
import ./history

fn ask(edit cluster: Cluster, person: Person, request: Request) -> Outcome {
  session.execute(edit cluster, :act(person, request))
}

fn board_and_history(node: Node, people: [Text]) -> Text {
  board_of(node, people) + boards.show_history(history.entries(node, none), people)
}

pub fn expect_redo_reverses_undo(take node: Node, people: [Text], number: Int? = none) {
  before = board_and_history(node, people)
  if node.act(:undo(number, joins_last: false)) is not none {
    expect node.act(:redo(none)) is not none
  }

  expect board_and_history(node, people) == before
}

pub fn expect_restart_loses_nothing(node: Node) {
  restarted = Node.recover(node.replica.owner, node.journal)
  expect restarted.replica == node.replica and restarted.progress() == node.progress()
  expect history.entries(restarted, none) == history.entries(node, none)
}

pub fn expect_undo_reverses_gestures(cluster: Cluster, people: [Text], edit rng: Rng) {
  var node = copy (cluster.node(0) else return), made = 0
  before = board_of(node, people)
  for _ in 0..6 {
    :gesture(wanted, words) = rough_request(edit rng) else continue
    changes = node.changes_for(wanted) catch _ { continue }
    _ = node.act(:make(changes, words))
    made += 1
  }

  for _ in 0..made { expect node.act(:undo(none, joins_last: false)) is not none }
  expect board_of(node, people) == before
}

// An undo of any size leaves every change that's later than all it took, and a redo reverses it
// even across a crash.
pub fn expect_harmless_undo(take cluster: Cluster, person: Person, count: Int, people: [Text]) {
  before = copy (cluster.node(person) else return)
  :undid(taken) = ask(edit cluster, person, :undo_latest(count)) else return
  canvas = copy running(cluster, person).replica.canvas
  for shape in canvas.names() {
    for property in Property.all {
      write = before.replica.canvas.visible(shape, property) else continue
      if taken.all(id => id < write.by) and not canvas.withdrawn.has(write.by) {
        expect canvas.visible(shape, property) == write
      }
    }
  }

  cluster.crash(person)
  cluster.restart(person)
  expect ask(edit cluster, person, :redo_latest) is :redid(_)
  after = running(cluster, person)
  expect board_and_history(after, people) == board_and_history(before, people)
  expect after.replica.redo_stack == before.replica.redo_stack
}

// Returns the shapes that a gesture on the group would change.
fn meant_by(edit cluster: Cluster, person: Person, group: Text) -> List<Text> {
  changes = cluster.changes_for(person, :change([:group(group)], :ungroup)) catch _ { return [] }
  changes.map(change => change.shape)
}

test "a group means just the shapes that the board shows in it" (seed: Int, weather: Weather) {
  people: List<Text> = ["ann", "bo", "cy"]
  var cluster = Cluster(3), rng = random.stream(seed, 1)
  for line in opening(seed, weather) { _ = play(edit cluster, line, people) }
  for _ in 0..300 {
    _ = play(edit cluster, rough_line(edit rng, people), people)
    (person, group) = (rng.below(3), ["pair", "solo"][rng.below(2)])
    board = board_of(cluster.node(person) else continue, people)
    rows = board.lines().filter(line => line.contains(" @{group} ("))
    expect meant_by(edit cluster, person, group) == rows.map(row => "{row.words().list()[0]}")
  }
}

// Makes some gestures, and undoes them all before anyone else can see them.
fn take_detour(edit cluster: Cluster, person: Person, edit rng: Rng) {
  var made = 0
  for _ in 0..4 {
    request = rough_request(edit rng)
    if request is :gesture(_, _) and ask(edit cluster, person, request) is :made(_) { made += 1 }
  }

  for _ in 0..made {
    expect ask(edit cluster, person, :undo_latest(1)) is :undid(_)
  }
}

// The others do the same in two sessions, and Di only takes part in one.
test "gestures that were undone at once never show, whatever is done later" (seed: Int) {
  people: List<Text> = ["ann", "bo", "cy", "di"]
  var plain = Cluster(4), with_detours = Cluster(4), rng = random.stream(seed, 1)
  for _ in 0..40 {
    take_detour(edit with_detours, 3, edit rng)
    with_detours.settle()

    (person, request) = (rng.below(3), rough_request(edit rng))
    expect settled_board(edit with_detours, person, request, people)
      == settled_board(edit plain, person, request, people)
  }
}

fn settled_board(edit cluster: Cluster, person: Person, request: Request, people: [Text]) -> Text {
  _ = ask(edit cluster, person, request)
  cluster.settle()
  board_of(running(cluster, person), people)
}

// Bo adds a box over whatever past its name has, and Cy works on it.
test "undoing an add that someone has worked on changes only the marks" (seed: Int) {
  people: List<Text> = ["ann", "bo", "cy"]
  var cluster = Cluster(3), rng = random.stream(seed, 1)
  for _ in 0..12 {
    for _ in 0..rng.below(8) { _ = ask(edit cluster, rng.below(3), rough_request(edit rng)) }
    cluster.settle()
    _ = play(edit cluster, "ann: delete box", people)
    cluster.settle()

    // Ann may take back her delete, or make an add of her own, which loses the tie with Bo's.
    expect play(edit cluster, "bo: add box at 50 50 gold", people) is :made(_)
    _ = play(edit cluster, ["ann: undo", "ann: add box at 7 7 gray", "show"][rng.below(3)], people)
    cluster.settle()
    for _ in 0..=rng.below(3) {
      work = ["move box by 1 1", "color box tan", "group box as @new"][rng.below(3)]
      expect play(edit cluster, "cy: {work}", people) is :made(_)
    }

    cluster.settle()
    before = unmarked_box(cluster, 1, people)
    expect play(edit cluster, "bo: undo", people) is :undid(_)
    cluster.settle()
    for person in 0..3 { expect unmarked_box(cluster, person, people) == before }
  }
}

test "a session takes no longer to run for a longer delay" (seed: Int, delay: Delay) {
  var cluster = Cluster(3), rng = random.stream(seed, 1)
  cluster.reseed(seed)
  cluster.set_conditions(Conditions { loss: 40, repeat: 20, delay })
  for _ in 0..20 {
    _ = ask(edit cluster, rng.below(3), rough_request(edit rng))
    (start, ticks) = (cluster.network.now, 3 * rng.below(delay))
    _ = session.execute(edit cluster, :wait(ticks))
    expect cluster.network.now == start + ticks
  }

  _ = session.execute(edit cluster, :settle)
  expect boards.show_all(cluster, ["ann", "bo", "cy"]).ends_with("The boards agree.\n")
}
