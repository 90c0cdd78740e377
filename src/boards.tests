import ./edits { Edit }
import ./gestures { Point }

const people: List<Text> = ["ann", "bo"]

fn Cluster.perform(edit self, person: Size, request: Edit) {
  changes = @changes_for(person, request)
  _ = @act(person, :make(changes, ""))
  @settle()
}

test "each property names its gesture, and so does each deletion" {
  var cluster = Cluster(2)
  for shape in ["dot", "box", "star"] {
    cluster.perform(0, :add(shape, Point { x: 1, y: -2 }, "red"))
  }

  cluster.perform(1, :change([:shape("box")], :group("pair")))
  cluster.perform(1, :change([:shape("star")], :delete))
  cluster.crash(0)
  expect show_all(cluster, people) == """

    ann is down

    bo's board (can undo bo#2, can redo nothing)
      shape  position      color        group
      box    1,-2 (ann#2)  red (ann#2)  @pair (bo#1)
      dot    1,-2 (ann#1)  red (ann#1)  - (ann#1)
      star was deleted by bo#2

    """
}

test "values that outlive their gesture are marked, and boards that differ are reported" {
  var cluster = Cluster(2)
  expect show_all(cluster, people).ends_with("  no shapes\n\nThe boards agree.\n")

  cluster.perform(0, :add("box", Point { x: 0, y: 0 }, "red"))
  cluster.perform(1, :change([:shape("box")], :color("blue")))
  _ = cluster.act(0, :undo(none, joins_last: false))
  expect show_all(cluster, people) == """

    ann's board (can undo nothing, can redo ann#1)
      shape  position             color        group
      box    0,0 (ann#1, undone)  blue (bo#1)  - (ann#1, undone)

    bo's board (can undo bo#1, can redo nothing)
      shape  position     color        group
      box    0,0 (ann#1)  blue (bo#1)  - (ann#1)

    The boards differ.

    """
}
