import cli
import io
import system
import ./gaps { GapCount }
import ./marks { Km }
import ./notes
import ./wrapping { Width }

// Rewrites a cyclist's marked route notes for someone who is riding the other way.
data Options {
  file: cli.FileOrDash?,  // the notes, which come from standard input if this is left out
  gaps: GapCount = 3,     // list the N longest gaps between water stops
  carry: Carry?,          // say where to fill up for each gap that's longer than KM
  width: Width?,          // wrap the notes to lines of N characters
}

Options is cli.Cli { file as "FILE", carry as "--carry KM" }

// It's read as the number in a distance mark is. A plain Km would also take a sign or an exponent.
data Carry { km: Km }

Carry is Shown {
  fn text(self) -> Text { marks.km_text(@km) }
}

Carry is FromText {
  misfit = "must be a distance such as 12 or 12.345"

  fn read(text: Str) -> Carry? { Carry { km: try marks.parse_km(text) } }
}

fn read_input(file: cli.FileOrDash?) -> List<u8> { io.reader_or_stdin(file?.path()).read_all() }

fn report(exit_code: u8, message: Str) -> u8 {
  io.report(exit_code, "reverse-route: {system.unquoted_line(message)}")
}

fn main() -> u8 {
  options = cli.read<Options>("reverse-route") catch e { return cli.report(e) }
  input = read_input(options.file) catch e { return report(2, "{e}") }
  text = input.utf8() else return report(2, "the notes aren't UTF-8 text")
  output = notes.reversed(text, options.gaps, options.carry?.km, options.width) catch mistake {
    return report(1, "line {mistake.line}: {mistake.message}")
  }

  io.with_stdout(add => add(output)) catch e { return report(3, "the output is incomplete: {e}") }

  0
}
