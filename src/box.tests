// Fixed scripts about one box, and what becomes of it as its adds, edits and deletes are undone.
import ./helpers { box_row }
import ./script
import ./session

// Returns what a script prints if everyone gets everything after each of these lines.
fn settled_output(lines: [Str]) -> Text {
  session.run(script.parse(lines.join("\nsettle\n") + "\nsettle"))
}

// Returns the box's row on the last person's board.
fn box_after(lines: [Str]) -> Text { box_row(settled_output(lines)) }

test "undoing my add doesn't hand the shape to an add that was undone before" {
  expect box_after([
    "people ann bo",
    "ann: add box at 0 0 red",
    "bo: delete box",
    "bo: add box at 50 50 teal",
    "bo: undo",
    "bo: undo",
    "bo: group box as @pair",
    "ann: undo",
  ]) == "box 0,0 (ann#1, undone) red (ann#1, undone) @pair (bo#3)"
}

test "undoing my recoloring doesn't move a shape that someone has worked on since" {
  expect box_after([
    "people ann bo",
    "ann: add box at 0 0 red",
    "bo: color box blue",
    "ann: undo",
    "ann: delete box",
    "ann: add box at 50 50 teal",
    "ann: undo",
    "ann: undo",
    "ann: group box as @pair",
    "bo: undo",
  ]) == "box 0,0 (ann#1, undone) red (ann#1, undone) @pair (ann#4)"
}

test "of two adds made at once and then undone, the shape keeps the one that was seen and worked on" {
  expect box_after([
    "people ann bo cy",
    "ann: add box at 0 0 red\nann: color box blue\nbo: add box at 50 50 teal",
    "cy: group box as @pair",
    "ann: undo",
    "ann: undo",
    "bo: undo",
  ]) == "box 50,50 (bo#1, undone) teal (bo#1, undone) @pair (cy#1)"
}

test "a script with the longest delay ends" {
  expect box_after(["people ann bo", "network delay 4294967295", "ann: add box at 0 0 red"])
    == "box 0,0 (ann#1) red (ann#1) - (ann#1)"
}

// Bo has colored the second box of that name, and Ann is yet to undo its add.
const reused_name: [Str] = [
  "people ann bo",
  "ann: add box at 0 0 red",
  "ann: group box as @old",
  "ann: delete box",
  "ann: add box at 50 50 teal",
  "bo: color box blue",
]

const kept_box = "box 50,50 (ann#4, undone) blue (bo#1) - (ann#4, undone)"

test "an undone add covers a deleted shape of that name, until the work on it is undone too" {
  expect box_after(reused_name + ["ann: undo"]) == kept_box
  expect box_after(reused_name + ["ann: undo", "bo: undo"]) == "box was deleted by ann#3"
}

test "an undone add covers the older shape even when the delete is undone" {
  lines = reused_name + ["ann: undo", "ann: undo"]
  expect box_after(lines) == kept_box
  expect box_after(lines + ["bo: undo"]) == "box 0,0 (ann#1) red (ann#1) @old (ann#2)"
  expect box_after(lines + ["bo: undo", "bo: redo"]) == kept_box
}

test "an undone add covers another that was made at the same time" {
  lines: List<Str> = [
    "people ann bo cy",
    "ann: add box at 0 0 red\nbo: add box at 50 50 teal",
    "cy: color box blue",
    "bo: undo",
  ]
  expect box_after(lines) == "box 50,50 (bo#1, undone) blue (cy#1) - (bo#1, undone)"
  expect box_after(lines + ["cy: undo"]) == "box 0,0 (ann#1) red (ann#1) - (ann#1)"
}

test "deleting a group spares a shape whose name was once in it" {
  lines: List<Str> = [
    "people ann bo",
    "ann: add box at 0 0 red",
    "ann: add dot at 5 5 red",
    "ann: group box dot as @old",
    "ann: color box blue",
    "ann: delete box",
    "bo: add box at 50 50 green",
    "ann: move box by 1 1",
    "bo: undo",
    "ann: delete @old",
  ]
  expect box_after(lines) == "box 51,51 (ann#6) green (bo#1, undone) - (bo#1, undone)"
  expect settled_output(lines).contains("  dot was deleted by ann#7\n")
}

test "moves and refusals go by what an undone add shows, after a crash too" {
  lines: List<Str> = [
    "people ann bo",
    "ann: add box at 0 0 red",
    "ann: group box as @old",
    "ann: delete box",
    "ann: add box at 50 50 teal",
    "ann: move box by 1 1",
    "ann: color box pink",
    "ann: group box as @new",
    "bo: color box blue",
    "ann: undo\nann: undo\nann: undo\nann: undo",
    "crash bo\nrestart bo",
    "bo: move box by 2 3",
    "bo: ungroup @old",
  ]
  expect box_after(lines) == "box 52,53 (bo#2) blue (bo#1) - (ann#4, undone)"
  expect settled_output(lines).contains("ungroup @old -> refused: @old isn't on this board\n")
}

test "new work on a shape that an undone add shows is work on that add" {
  lines = reused_name + ["ann: undo", "ann: move box by 1 1", "bo: undo"]
  expect box_after(lines) == "box 51,51 (ann#5) teal (ann#4, undone) - (ann#4, undone)"
}

test "an undone add stops covering when the latest work was done on another" {
  lines: List<Str> = [
    "people ann bo cy",
    "ann: add box at 0 0 red",
    "split cy",
    "ann: delete box\nann: add box at 50 50 teal",
    "bo: color box blue",
    "ann: undo",
    "cy: move box by 1 1\ncy: move box by 1 1\ncy: move box by 1 1",
    "heal",
  ]
  expect box_after(lines) == "box 3,3 (cy#3) blue (bo#1) - (ann#1)"
  expect box_after(lines + ["cy: undo"]) == "box 2,2 (cy#2) blue (bo#1) - (ann#3, undone)"
  expect box_after(lines + ["cy: undo", "cy: undo"])
    == "box 50,50 (ann#3, undone) blue (bo#1) - (ann#3, undone)"
}

test "an edit that's later than a delete brings the shape back with the values that it had" {
  lines: List<Str> = [
    "people ann bo",
    "ann: add box at 0 0 red",
    "ann: move box by 3 4",
    "ann: group box as @old",
    "ann: delete box\nbo: color box blue",
  ]
  expect box_after(lines) == "box 3,4 (ann#2) blue (bo#1) @old (ann#3)"
  expect box_after(lines + ["ann: undo", "ann: undo", "ann: undo", "ann: undo"])
    == "box 0,0 (ann#1, undone) blue (bo#1) - (ann#1, undone)"
}

test "a redo can cover a change whose author had never received the gesture" {
  expect box_after([
    "people ann bo",
    "ann: add box at 0 0 red",
    "ann: move box by 1 1\nann: color box green\nann: undo\nbo: color box blue",
    "ann: redo",
  ]) == "box 1,1 (ann#2) green (ann#3) - (ann#1)"
}

test "my undone add stays under my own later move, and comes back when that's redone" {
  lines: List<Str> = ["people ann bo", "ann: add box at 0 0 red", "ann: move box by 1 1"]
  kept = "box 1,1 (ann#2) red (ann#1, undone) - (ann#1, undone)"
  expect box_after(lines + ["ann: undo ann#1"]) == kept
  expect box_after(lines + ["ann: undo ann#1", "ann: undo"]) == "no box"
  expect box_after(lines + ["ann: undo", "ann: undo", "ann: redo ann#2"]) == kept
}

test "a delete that's redone by name spares my own later work" {
  expect box_after([
    "people ann bo",
    "ann: add box at 0 0 red",
    "ann: delete box",
    "ann: undo",
    "ann: color box blue",
    "ann: redo ann#2",
  ]) == "box 0,0 (ann#1) blue (ann#3) - (ann#1)"
}

test "undoing my add doesn't give the shape an older add's color" {
  expect box_after([
    "people ann bo",
    [
      "bo: add box at 0 0 red\nbo: move box by 1 1\nbo: color box blue\nbo: ungroup box",
      "ann: add dot at 0 0 tan\nann: add box at 50 50 green\nann: move box by 1 1",
    ].join("\n"),
    "ann: move box by 1 1\nbo: undo bo#3",
    "ann: undo ann#2",
  ]) == "box 52,52 (ann#4) green (ann#2, undone) - (bo#4)"
}
