// The command that drives the simulation.
import cli
import io
import system
import ./invent
import ./script
import ./session

// Simulates a shared whiteboard on which each person has their own undo and redo.
type Options =
  | run(script: cli.File?)  // run a script, or standard input, and print each board
  | invent(Invention)       // print a random script

data Invention {
  seed: Int = 1,                 // the same seed gives the same script
  people: invent.Headcount = 3,  // how many people share the whiteboard
  steps: Size = 40,              // how many gestures, undos, faults and waits
}

Options is cli.Cli
Invention is cli.Cli

fn main() -> u8 {
  options = cli.read<Options>("whiteboard") catch e { return cli.report(e) }
  output = match options {
    :run(file) => {
      source = io.reader_or_stdin(file?.path()).read_all() catch e {
        return io.report(2, "whiteboard: {e}")
      }

      text = source.utf8() else return io.report(1, "whiteboard: the script isn't UTF-8")
      session.run(script.parse(text) catch mistake { return report_mistake(mistake) })
    }
    :invent(wanted) => invent.script_text(wanted.seed, wanted.people, wanted.steps)
  }

  io.with_stdout(add => add(output)) catch e {
    return io.report(3, "whiteboard: the output is incomplete: {e}")
  }

  0
}

fn report_mistake(mistake: script.Mistake) -> u8 {
  message = system.unquoted_line(mistake.problem.message)
  io.report(1, "whiteboard: line {mistake.line_number}: {message}")
}
