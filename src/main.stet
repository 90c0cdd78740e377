// The command that drives the simulation.
import cli
import io
import system
import ./script
import ./session

// Simulates a shared whiteboard on which each person has their own undo and redo.
type Options =
  | run(script: cli.File?)  // run a script, or standard input, and print each board

Options is cli.Cli

fn main() -> u8 {
  options = cli.read<Options>("whiteboard") catch e { return cli.report(e) }
  output = match options {
    :run(file) => {
      source = io.reader_or_stdin(file?.path()).read_all() catch e {
        return io.report(2, "whiteboard: {e}")
      }

      text = source.utf8() else return io.report(1, "whiteboard: the script isn't UTF-8")
      session.run(script.parse(text) catch mistake { return report_mistake(mistake) })
    }
  }

  io.with_stdout(add => add(output)) catch e {
    return io.report(3, "whiteboard: the output is incomplete: {e}")
  }

  0
}

fn report_mistake(mistake: script.Mistake) -> u8 {
  message = system.unquoted_line(mistake.problem.message)
  io.report(1, "whiteboard: line {mistake.line_number}: {message}")
}
