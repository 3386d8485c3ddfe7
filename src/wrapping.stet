// Fits a paragraph to a narrow strip of paper, by turning some of its spaces into line breaks.
import ./marks { Part }
import ./specs/wrapping_spec {
  can_begin_line, fits, is_loose_space, is_place_to_break, is_rightly_broken,
}

// In code points.
pub type Width = Int where it >= 20

// A warning and a water remark are words too, though they stand within a mark.
pub type Role = words | distance | mark

pub data Letter { char: Char, role: Role }

// The letters of a line from one position up to another.
pub data Span { from: Size, to: Size }

fn spelled(text: Str, role: Role) -> List<Letter> { text.chars.map(char => Letter { char, role }) }

fn letters_of(part: Part) -> List<Letter> {
  match part {
    :phrase(:words(text)) => spelled(text, :words)
    :begins(_, remark) | :water(_, _, remark) => {
      whole = spelled(part.written(), :mark)
      inner = remark.flat_map(phrase => letters_of(:phrase(phrase)))
      closing = whole.size - 1  // the remark comes just before this bracket
      whole[..closing - inner.size] + inner + whole[closing..]
    }
    :at(_) | :further(_) => spelled(part.written(), :distance)
    :phrase(_) | :start(_) | :junction(_, _) | :finish | :ends(_) => spelled(part.written(), :mark)
  }
}

// What can indent a distance. That's white space, and also characters that have no width.
fn is_blank(char: Char) -> Bool {
  claim result == is_blank_char(Int(char))

  Text.from_chars([char]).is_blank()
}

// The notes have to be read again as they're meant. A blank line would end the paragraph, one that
// began with a distance would begin another, and one that began with %% would pass for the
// program's own. So this says, for each position, whether a new line can begin there.
fn line_starts(line: [Letter]) -> List<Bool> {
  claim result.size == line.size
  claim every at in 0..line.size { result[at] == can_begin_line(line, at) }

  var can_begin = List.filled(line.size, false), has_text = false, is_at_distance = false
  for at, letter in reverse line {
    invariant has_text == wrapping_spec.has_text(line, at, line.size)
    invariant is_at_distance == wrapping_spec.is_at_distance(line, at)

    if not letter.char.is_space() { has_text = true }
    if not is_blank(letter.char) { is_at_distance = letter.role is :distance }
    is_at_prefix = letter.char == '%' and line.get(at + 1)?.char == '%'
    can_begin[at] = has_text and not is_at_distance and not is_at_prefix
  }

  can_begin
}

// Returns the runs of spaces at which the line could be broken, in order.
fn places_to_break(line: [Letter]) -> List<Span> {
  claim every spaces in result { is_place_to_break(line, spaces.from, spaces.to) }
  claim every spaces: Span {
    if is_place_to_break(line, spaces.from, spaces.to) { result.has(spaces) }
  }

  claim every j in 0..result.size {
    every i in 0..j { result[i].to < result[j].from }
  }

  can_begin = line_starts(line)
  var found = List<Span>(), from = 0
  for at, letter in line {
    invariant 0 <= from <= at and not is_loose_space(line, from - 1)
    invariant every i in from..at { is_loose_space(line, i) }
    invariant every spaces in found {
      spaces.to < from and is_place_to_break(line, spaces.from, spaces.to)
    }

    invariant every spaces: Span {
      if spaces.to < at and is_place_to_break(line, spaces.from, spaces.to) { found.has(spaces) }
    }

    if letter.char == ' ' and letter.role is :words { continue }
    if from < at and can_begin[at] { found.push(Span { from, to: at }) }
    from = at + 1
  }

  found
}

fn end_of_indent(line: [Letter], from: Size) -> Int {
  claim every to in 0..=line.size { wrapping_spec.has_text(line, from, to) == (result < to) }

  from + (line[from..].find_where(letter => not letter.char.is_space()) else line.size - from)
}

// Returns the lines that one of the writer's is broken into.
fn broken(line: [Letter], width: Width) -> List<Span> {
  claim wrapping_spec.drops_only_spaces(line, result)
  claim every span in result { fits(line, width, span.from, span.to) }
  claim every i in 1..result.size {
    is_rightly_broken(line, width, result[i - 1], result[i].from)
  }

  places = places_to_break(line)
  var lines = List<Span>(), from = 0, indent_end = end_of_indent(line, 0)
  for i, spaces in places {
    invariant 0 <= from <= (places.get(i)?.from else line.size) <= line.size
    invariant every to in 0..=line.size {
      wrapping_spec.has_text(line, from, to) == (indent_end < to)
    }

    invariant fits(line, width, from, places.get(i)?.from else line.size)

    // The latest break is where the rule puts it.
    invariant if lines.last() is some(above) { is_rightly_broken(line, width, above, from) }

    next_end = places.get(i + 1)?.from else line.size
    if next_end - from > width and spaces.from > indent_end {
      lines.push(Span { from, to: spaces.from })
      from = spaces.to
      indent_end = end_of_indent(line, from)
    }
  }

  lines.push(Span { from, to: line.size })
  lines
}

pub fn wrapped(parts: [Part], width: Width) -> Text {
  letters = parts.flat_map(letters_of)
  var lines = List<Text>()
  for line in letters.split_where(letter => letter.char == '\n') {
    for span in broken(line, width) {
      lines.push(Text.from_chars(line[span.from..span.to].map(letter => letter.char)))
    }
  }

  lines.join("\n")
}
