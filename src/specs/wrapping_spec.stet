// Specifies src/wrapping.stet: what it is for a line to be wrapped. This is worded apart from the
// code, so keep it from calling the code's helpers, such as `end_of_indent`.
import ../wrapping { Letter, Span }

// Whether there's an ordinary space here, among the writer's words.
pub spec fn is_loose_space(line: [Letter], at: Int) -> Bool {
  0 <= at < line.size and line[at].char == ' ' and line[at].role is :words
}

// The lines hold every letter once and in order, apart from some loose spaces at each break.
pub spec fn drops_only_spaces(line: [Letter], lines: [Span]) -> Bool {
  lines.size > 0
    and lines[0].from == 0
    and lines[lines.size - 1].to == line.size
    and (every span in lines { span.from <= span.to <= line.size })
    and every i in 1..lines.size {
      lines[i - 1].to < lines[i].from
        and every at in lines[i - 1].to..lines[i].from { is_loose_space(line, at) }
    }
}

pub spec fn has_text(line: [Letter], from: Int, to: Int) -> Bool {
  any at in 0..line.size { from <= at < to and not line[at].char.is_space() }
}

pub spec fn is_at_distance(line: [Letter], from: Int) -> Bool {
  0 <= from and any at in from..line.size {
    line[at].role is :distance
      and not is_blank_char(Int(line[at].char))
      and every i in from..at { is_blank_char(Int(line[i].char)) }
  }
}

pub spec fn can_begin_line(line: [Letter], at: Int) -> Bool {
  0 <= at
    and has_text(line, at, line.size)
    and not is_at_distance(line, at)
    and not (at + 1 < line.size and line[at].char == '%' and line[at + 1].char == '%')
}

// A whole run of loose spaces, with something after it that can begin a line.
pub spec fn is_place_to_break(line: [Letter], from: Int, to: Int) -> Bool {
  from < to
    and (every at in from..to { is_loose_space(line, at) })
    and not is_loose_space(line, from - 1)
    and not is_loose_space(line, to)
    and can_begin_line(line, to)
}

// Whether a line that begins at `from` can end at these spaces. It can't if they indent it.
pub spec fn can_end_at(line: [Letter], from: Int, spaces: Span) -> Bool {
  has_text(line, from, spaces.from) and is_place_to_break(line, spaces.from, spaces.to)
}

// A line is too long only if it has no place to break.
pub spec fn fits(line: [Letter], width: Int, from: Int, to: Int) -> Bool {
  to - from <= width or every spaces: Span {
    if can_end_at(line, from, spaces) { spaces.from >= to }
  }
}

// The rest of the writer's line wouldn't have fitted, and nor would any more of it.
pub spec fn is_full(line: [Letter], width: Int, from: Int, to: Int) -> Bool {
  line.size - from > width and every spaces: Span {
    if can_end_at(line, from, spaces) and spaces.from > to { spaces.from - from > width }
  }
}

pub spec fn is_rightly_broken(line: [Letter], width: Int, above: Span, next: Int) -> Bool {
  has_text(line, above.from, above.to)
    and is_place_to_break(line, above.to, next)
    and is_full(line, width, above.from, above.to)
}
