// Arbitrary notes are wrapped, and held against the same notes unwrapped. Nothing here is taken
// from src/wrapping.stet: marks are found by their brackets, and the reader says what it would
// misread.
import unicode
import ./helpers { words_by_paragraph }
import ./notes
import ./prose

type StripWidth = Int where 20 <= it <= 45
type WordLength = Int where 1 <= it <= 24

// Each of these ends in a full stop before any line break, so that a distance may follow.
table Joint | text: Str {
  space     | " "
  spaces    | "   "
  nothing   | ""
  full_stop | ". "
  colon     | ": "
  newline   | ".\n"
  indent    | ".\n  "
  tab       | " \t "
  no_break  | " \u{a0}"
  no_width  | " \u{200b} "
  percents  | " %%"
  opening   | " [["
  closing   | "]] "
}

type Piece = latin(WordLength) | cyrillic(WordLength) | anything(Text) | flagged | side | from_to
type Prose = List<(Piece?, Joint)> where it.size <= 8

fn text_of(pieces: Prose, is_in_mark: Bool) -> Text {
  var said = ""
  for (piece, joint) in pieces {
    said.add(match piece {
      some(:latin(length)) => "a".repeat(length)
      some(:cyrillic(length)) => "ж".repeat(length)
      some(:anything(text)) => unicode.split_where(text, c => c is '[' | ']' | '\n').join("")
      some(:flagged) => "500 m north"
      some(:side) => "[left]"
      some(:from_to) => "[from the old ford to km 3]"
      none => ""
    })

    said.add(if is_in_mark and joint is :opening | :closing { " " } else { joint.text })
  }

  // A line that began with %% would be refused, as src/added.tests shows.
  "*{said}".replace("\n%%", "\n %%")
}

data Sample { title: Prose, before: Prose, water: Prose, warning: Prose, after: Prose }

fn Sample.text(self) -> Text {
  water = each("water", "maybe water on the left")
  [
    text_of(@title, false),
    "[km 0] [start on the old road] [gravel begins:{text_of(@warning, true)}] Soft.",
    "{text_of(@before, false)}[km 4] [turn sharp left onto Lenin Avenue] "
      + "[{water}: {text_of(@water, true)}] {text_of(@after, false)}",
    "The [gravel ends] and you [finish] at [km 9]",
  ].join("\n\n")
}

// For each character of a paragraph, whether it's a space that has to stay within its mark.
fn kept_spaces(chars: [Char]) -> List<Bool> {
  var kept = List<Bool>(), depth = 0, is_after_colon = false
  while chars.get(kept.size) is some(char) {
    if depth == 0 and char is '[' | ']' and chars.get(kept.size + 1) == char {
      kept.append([false, false])
      continue
    }

    if char == '[' { depth += 1 }
    if char == ']' { depth -= 1 }
    is_after_colon = depth > 0 and (is_after_colon or char == ':')
    kept.push(char == ' ' and depth > if is_after_colon { 1 } else { 0 })
  }

  kept
}

// Whether these lines are read as one paragraph, with none of them left out.
fn is_read_whole(text: Str) -> Bool {
  [paragraph] = prose.read("\n{text}") catch _ { return false } else return false
  prose.written(paragraph.parts).count("\n") == text.count("\n")
}

fn wrapped_plainly(paragraph: Str, width: Int) -> Text {
  chars = paragraph.char_list()
  kept = kept_spaces(chars)
  var done = "", from = 0
  while from < chars.size {
    end = from + (chars[from..].find('\n') else chars.size - from)
    var choices = List<(Int, Int)>()
    for at in from + 1..end {
      if end - from <= width or (at - from > width and not choices.is_empty()) { break }
      if chars[at] != ' ' or chars[at - 1] == ' ' or kept[at] { continue }
      var next = at
      while chars[next] == ' ' { next += 1 }
      trial = "{done}{Text.from_chars(chars[from..at])}\n{Text.from_chars(chars[next..])}"
      if is_read_whole(trial) { choices.push((at, next)) }
    }

    fitting = choices.filter(((at, _)) => at - from <= width)
    (at, next) = fitting.last() else choices.first() else (end, end + 1)
    done.add("{Text.from_chars(chars[from..at])}\n")
    from = next
  }

  done.trim_suffix("\n")
}

test "any notes are wrapped as the rule says, but for the breaks that would be misread" (
  sample: Sample,
  width: StripWidth,
) {
  text = sample.text()
  wanted = notes.reversed(text, 3, 0).split_text("\n\n").map(paragraph => {
    if paragraph.starts_with("%%") { return Text(paragraph) }
    (words, own_lines) = paragraph.cut_text("\n%%")
    wrapped_plainly(words, width) + (own_lines.map(lines => "\n%%{lines}") else "")
  })

  expect notes.reversed(text, 3, 0, width) == wanted.join("\n\n")
}

test "wrapping only turns spaces into line breaks" (sample: Sample, width: StripWidth) {
  text = sample.text()
  plain = notes.reversed(text, 3, 0)
  var rest = plain[..]
  for char in notes.reversed(text, 3, 0, width).chars {
    if char == '\n' and rest.starts_with(" ") {
      while rest.starts_with(" ") { rest = rest[1..] }
    } else {
      expect rest.starts_with("{char}")
      rest = rest[char.utf8_size()..]
    }
  }

  expect rest == ""
}

test "wrapped notes are reversed again as if they hadn't been wrapped" (
  sample: Sample,
  width: StripWidth,
) {
  text = sample.text()
  expect words_by_paragraph(notes.reversed(notes.reversed(text, 3, 0, width), 3, 0))
    == words_by_paragraph(notes.reversed(notes.reversed(text, 3, 0), 3, 0))
}
