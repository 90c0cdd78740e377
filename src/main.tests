// These tests run the real main on a simulated machine.
import server/scenarios { CommandResult, run_command }

const later_work: [u8] = embed "../examples/later-work.txt"
const later_work_output: [u8] = embed "../examples/later-work.out"
const first_undo: [u8] = embed "../examples/first-undo.txt"
const readme: [u8] = embed "../README.md"

fn with_tool(scene: fn()) { scenarios.run(main, autostart: false, scene) }

fn output_of(lines: [Str]) -> Text {
  result = run_command("run", input: lines.join("\n"))
  expect result.exit_code == 0 and result.stderr == ""
  result.stdout
}

fn indented(text: Str) -> Text {
  text.lines().map(line => if line.is_empty() { "\n" } else { "    {line}\n" }).join("")
}

test "the README shows its script, and just what that prints" with scenarios {
  with_tool(() => {
    source = first_undo.utf8_lossy()
    expect readme.contains("\n\n{indented(source)}\n")
    expect readme.contains("\n\n{indented(output_of([source]))}\n")
  })
}

test "an undo spares later work, across a crash and a bad network" with scenarios {
  with_tool(() => {
    expect run_command("run", input: later_work.utf8_lossy())
      == CommandResult { stdout: later_work_output.utf8_lossy() }
  })
}

test "each refusal is reported, and the script goes on" with scenarios {
  with_tool(() => {
    expect output_of([
      "people ann",
      "ann: undo",
      "ann: add box at 9223372036854775807 0 red",
      "ann: redo",
      "ann: add box at 0 0 red",
      "ann: delete box dot",
      "ann: ungroup @pair",
      "ann: move box by 1 0",
      "restart ann",
      "crash ann",
      "crash ann",
      "ann: undo",
      "show",
    ]) == """
      ann: undo -> refused: nothing to undo
      ann: add box at 9223372036854775807 0 red -> ann#1
      ann: redo -> refused: nothing to redo
      ann: add box at 0 0 red -> refused: box is already on this board
      ann: delete box dot -> refused: dot isn't on this board
      ann: ungroup @pair -> refused: @pair isn't on this board
      ann: move box by 1 0 -> refused: box's position wouldn't fit in 64 bits
      restart ann -> refused: the node is already running
      crash ann
      crash ann -> refused: the node is down
      ann: undo -> refused: the node is down

      ann is down

      0 ticks, 0 messages sent, 0 lost, 0 repeated

      """
  })
}

test "a mistake anywhere in a script stops it before it runs" with scenarios {
  with_tool(() => {
    expect run_command("run", input: "people ann\nshow\ncrash bo") == CommandResult {
      exit_code: 1,
      stderr: "whiteboard: line 3: that name isn't among the people\n",
    }
  })
}

test "a blank line counts toward a mistake's line number" with scenarios {
  with_tool(() => {
    input = "people ann bo\n\nann: add box at 0 0 red\nnetwork loss 100\nsettle\n"
    expect run_command("run", input: input) == CommandResult {
      exit_code: 1,
      stderr: "whiteboard: line 4: expected any of `loss 0..99`, `repeat 0..100` and `delay 1..4294967295`\n",
    }
  })
}

test "a gesture's number starts at 1" with scenarios {
  with_tool(() => {
    input =
      "people ann bo\nann: add box at 0 0 red\nann: undo ann#1\nann: history box\nann: redo ann#0\n"
    expect run_command("run", input: input) == CommandResult {
      exit_code: 1,
      stderr: "whiteboard: line 5: a gesture's name is a person's, then # and a number from 1 up, as in `ann#3`\n",
    }
  })
}

test "a count starts at 1, and doesn't go with a name" with scenarios {
  with_tool(() => {
    start = "people ann bo\nann: add box at 0 0 red\nann: undo 1\n"
    expect run_command("run", input: start + "ann: undo 0\n") == CommandResult {
      exit_code: 1,
      stderr: "whiteboard: line 4: an undo's count is a number from 1 up\n",
    }

    result = run_command("run", input: start + "ann: add dot at 5 5 red\nann: undo 1 ann#2\n")
    expect result.exit_code == 1 and result.stdout == ""
    expect result.stderr.starts_with("whiteboard: line 5: expected ")
  })
}

test "a script that can't be read" with scenarios {
  with_tool(() => {
    name = each("x", "missing.txt")
    expect run_command("run {name}")
      == CommandResult { exit_code: 2, stderr: "whiteboard: \"{name}\": no such file or folder\n" }
  })
}

test "an invented script can be run" with scenarios {
  with_tool(() => {
    invented = run_command("invent --seed 5 --people 4 --steps 30").stdout
    expect invented.starts_with("people ann bo cy di\nseed 5\n")
    expect output_of([invented]).contains("The boards agree.")
    expect run_command("invent --people 0").exit_code == 2
  })
}

test "a seed always gives this script" with scenarios {
  with_tool(() => {
    expected = """
      people ann bo
      seed 7
      network loss 25 repeat 10 delay 4
      bo: add arrow at 57 53 orange
      bo: add box at 98 58 teal
      ann: add cloud at 78 41 purple
      ann: add dot at 96 72 blue
      ann: add note at 80 99 orange
      ann: add star at 38 31 teal
      settle
      split ann
      ann: group box as @right
      bo: undo
      bo: color arrow cloud star teal
      ann: undo
      heal
      ann: color arrow note dot teal
      bo: undo
      bo: redo
      ann: undo
      split bo
      ann: redo
      heal
      settle

      """
    expect run_command("invent --seed 7 --people 2 --steps 12")
      == CommandResult { stdout: expected }
  })
}
