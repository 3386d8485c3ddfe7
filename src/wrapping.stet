// Fits a paragraph to a narrow strip of paper, by turning some of its spaces into line breaks.
import ./marks { Part }

// In code points.
pub type Width = Int where it >= 20

// A warning and a water remark are words too, though they stand within a mark.
type Role = words | mark

data Letter { char: Char, role: Role }

// The letters of a line from one position up to another.
data Span { from: Size, to: Size }

fn spelled(text: Str, role: Role) -> List<Letter> { text.chars.map(char => Letter { char, role }) }

fn letters_of(part: Part) -> List<Letter> {
  match part {
    :phrase(:words(text)) => spelled(text, :words)
    :begins(_, remark) | :water(_, _, remark) => {
      whole = spelled(part.written(), :mark)
      inner = remark.flat_map(phrase => letters_of(:phrase(phrase)))
      closing = whole.size - 1  // the remark comes just before this bracket
      whole[..closing - inner.size] + inner + whole[closing..]
    }
    :phrase(_) | :at(_) | :further(_) | :start(_) | :junction(_, _) | :finish | :ends(_) =>
      spelled(part.written(), :mark)
  }
}

// Returns the runs of spaces at which the line could be broken, in order.
fn places_to_break(line: [Letter]) -> List<Span> {
  var found = List<Span>(), from = 0
  for at, letter in line {
    if letter.char == ' ' and letter.role is :words { continue }
    if 0 < from < at { found.push(Span { from, to: at }) }
    from = at + 1
  }

  found
}

// Returns the lines that one of the writer's is broken into.
fn broken(line: [Letter], width: Width) -> List<Span> {
  places = places_to_break(line)
  var lines = List<Span>(), from = 0
  for i, spaces in places {
    next_end = places.get(i + 1)?.from else line.size
    if next_end - from > width {
      lines.push(Span { from, to: spaces.from })
      from = spaces.to
    }
  }

  lines.push(Span { from, to: line.size })
  lines
}

pub fn wrapped(parts: [Part], width: Width) -> Text {
  letters = parts.flat_map(letters_of)
  var lines = List<Text>()
  for line in letters.split_where(letter => letter.char == '\n') {
    for span in broken(line, width) {
      lines.push(Text.from_chars(line[span.from..span.to].map(letter => letter.char)))
    }
  }

  lines.join("\n")
}
