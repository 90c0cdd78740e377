// Prints each person's board, with the gesture that is responsible for every property, and their
// history.
import unicode
import ./canvas { Canvas }
import ./cluster { Cluster }
import ./gestures { GestureId, Property, Value }
import ./replica { Replica }
import ./history { Entry }

// `people` has each person's name, here and below.
pub fn gesture_name(id: GestureId, people: [Text]) -> Text {
  var name = ""
  add_gesture_name(edit name, id, people)
  name
}

fn add_gesture_name(edit output: Text, id: GestureId, people: [Text]) {
  output.add("{people[id.author]}#{id.number}")
}

// Adds each gesture's name, with a space before it.
pub fn add_names(edit output: Text, ids: [GestureId], people: [Text]) {
  for id in ids {
    output.push(' ')
    add_gesture_name(edit output, id, people)
  }
}

pub fn show_all(cluster: Cluster, people: [Text]) -> Text {
  var output = "", boards = Set<Text>(), running = 0
  for person, name in people {
    if cluster.node(person) is some(node) {
      board = show(node.replica.canvas, people)
      output.add("\n{name}'s board ({next_steps(node.replica, people)})\n{board}")
      boards.add(board)
      running += 1
    } else {
      output.add("\n{name} is down\n")
    }
  }

  if running > 1 {
    output.add(if boards.size == 1 { "\nThe boards agree.\n" } else { "\nThe boards differ.\n" })
  }

  output
}

fn next_steps(replica: Replica, people: [Text]) -> Text {
  undo = replica.to_undo().map(id => gesture_name(id, people)) else "nothing"
  redo = replica.last_batch()
  var text = "can undo {undo}, can redo"
  if redo.is_empty() { text.add(" nothing") } else { add_names(edit text, redo, people) }
  text
}

const columns: List<Property> = [:position, :color, :group]

pub fn show(canvas: Canvas, people: [Text]) -> Text {
  proved require canvas.is_complete()

  var rows = List<List<Text>>(), deletions = List<Text>()
  for shape in canvas.names() {
    if canvas.is_on_board(shape) {
      rows.push([shape] + columns.map(property => cell(canvas, shape, property, people)))
    } else if canvas.standing(shape, :deletion) is some(deletion) {
      deletions.push("  {shape} was deleted by {gesture_name(deletion.by, people)}\n")
    }
  }

  (if rows.is_empty() { "  no shapes\n" } else { indented_table(rows) }) + deletions.join("")
}

fn indented_table(rows: [List<Text>]) -> Text {
  heading: List<Text> = ["shape"] + columns.map(property => "{property.name}")
  unicode.format_table([heading] + rows, []).lines().map(line => "  {line}\n").join("")
}

fn cell(canvas: Canvas, shape: Text, property: Property, people: [Text]) -> Text {
  proved require canvas.visible(shape, property) is not none  // This rules out the panic.

  write = canvas.visible(shape, property) else panic("a shape is added with all its properties")
  note = if canvas.withdrawn.has(write.by) { ", undone" } else { "" }
  "{value_text(write.value)} ({gesture_name(write.by, people)}{note})"
}

fn value_text(value: Value) -> Text {
  match value {
    :position(point) => "{point.x},{point.y}"
    :color(color) => color
    :group(some(name)) => "@{name}"
    :group(none) => "-"
    :deleted => "deleted"
  }
}

// Returns the lines that follow the request for a history, each with a line break before it. They
// may name millions of gestures, so they're all written straight into one text.
pub fn show_history(entries: [Entry], people: [Text]) -> Text {
  if entries.is_empty() { return "\n  no gestures" }

  var output = ""
  for entry in entries {
    output.add("\n  {gesture_name(entry.gesture, people)} {entry.words} -> {status(entry)}")
    if entry.effect.covered_by.is_empty() { continue }

    output.add(", covered by")
    add_names(edit output, entry.effect.covered_by, people)
  }

  output
}

fn status(entry: Entry) -> Text {
  shows = "shows {entry.effect.shown} of {entry.changes}"
  if not entry.is_undone { return shows }
  if entry.effect.shown == 0 { "undone" } else { "undone, but {shows}" }
}
