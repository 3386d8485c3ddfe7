import cli
import io
import system
import ./gaps { GapCount }
import ./notes

// Rewrites a cyclist's marked route notes for someone who is riding the other way.
data Options {
  file: cli.FileOrDash?,  // the notes, which come from standard input if this is left out
  gaps: GapCount = 3,     // list the N longest gaps between water stops
}

Options is cli.Cli { file as "FILE" }

fn read_input(file: cli.FileOrDash?) -> List<u8> { io.reader_or_stdin(file?.path()).read_all() }

fn report(exit_code: u8, message: Str) -> u8 {
  io.report(exit_code, "reverse-route: {system.unquoted_line(message)}")
}

fn main() -> u8 {
  options = cli.read<Options>("reverse-route") catch e { return cli.report(e) }
  input = read_input(options.file) catch e { return report(2, "{e}") }
  text = input.utf8() else return report(2, "the notes aren't UTF-8 text")
  output = notes.reversed(text, options.gaps) catch mistake {
    return report(1, "line {mistake.line}: {mistake.message}")
  }

  io.with_stdout(add => add(output)) catch e { return report(3, "the output is incomplete: {e}") }

  0
}
