import ./gestures { Point }
import ./helpers { running }

// Ann has added five shapes, and Bo has them all.
fn five_shapes() -> Cluster {
  var cluster = Cluster(2)
  for number in 1..=5 {
    changes = cluster.changes_for(0, :add("s{number}", Point { x: 0, y: 0 }, "red"))
    _ = cluster.act(0, :make(changes, "add s{number} at 0 0 red"))
  }

  cluster.settle()
  cluster
}

fn numbers(taken: List<GestureId>?) -> List<Int>? { (try taken).map(id => id.number) }

fn shapes(cluster: Cluster, person: Person) -> Text {
  canvas = running(cluster, person).replica.canvas
  canvas.names().filter(shape => canvas.is_on_board(shape)).join(" ")
}

test "an undo takes the latest that stand, and a redo brings back just those" {
  var cluster = five_shapes()
  _ = cluster.act(0, :undo(4, joins_last: false))
  expect numbers(undo_latest(edit cluster, 0, 3)) == [5, 3, 2] and shapes(cluster, 0) == "s1"
  expect numbers(redo_latest(edit cluster, 0)) == [2, 3, 5] and shapes(cluster, 0) == "s1 s2 s3 s5"
  expect numbers(redo_latest(edit cluster, 0)) == [4]
  expect redo_latest(edit cluster, 0) is none
}

test "an undo of more than stand changes nothing" {
  var cluster = five_shapes()
  before = copy cluster.machines
  expect undo_latest(edit cluster, 0, each(6, Int.max_value())) is none
  expect undo_latest(edit cluster, 1, 1) is none and cluster.machines == before
  expect numbers(undo_latest(edit cluster, 0, 5)) == [5, 4, 3, 2, 1]
}

test "each withdrawal is a message of its own" {
  var cluster = five_shapes()
  cluster.tick()  // This sends Ann's answer to Bo's last gossip.
  _ = undo_latest(edit cluster, 0, 3)
  var ann = copy running(cluster, 0), bo = copy running(cluster, 1), undone = List<Int>()
  for envelope in ann.take_outbox() {
    bo.receive(0, envelope.message, :in_full)
    undone.push(bo.replica.canvas.withdrawn.size)
  }

  expect undone == [1, 2, 3]
}

test "two undos stay apart through a crash, and reach the others after it" {
  var cluster = five_shapes()
  for _ in 0..2 { _ = undo_latest(edit cluster, 0, 2) }
  cluster.crash(0)
  expect undo_latest(edit cluster, 0, 1) is none and redo_latest(edit cluster, 0) is none

  cluster.restart(0)
  cluster.settle()
  expect shapes(cluster, 1) == "s1"
  expect numbers(redo_latest(edit cluster, 0)) == [2, 3]
  expect numbers(redo_latest(edit cluster, 0)) == [4, 5]
}
