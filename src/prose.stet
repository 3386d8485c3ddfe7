// Splits notes into paragraphs, and each paragraph into its words and its marks.
import scan
import unicode
import ./added
import ./marks { Mistake, Part, Remark, label_ends }
import ./seasons

pub data Paragraph { line: Int, parts: List<Part> }

const brackets = ascii_set("[]")
const byte_order_mark = "\u{feff}"

// A run of lines with no blank one among them. The program's own lines are left out of it, so the
// numbers of the others may skip.
data Block {
  text: Text,
  line_numbers: List<Int>,
  stray_line: Int? = none,  // the first that begins as the program's own do
}

fn blocks(text: Str) -> List<Block> {
  var found = List<Block>(), is_open = false
  for index, whole_line in text.lines() {
    line = whole_line.trim_end()
    if added.is_own(line) { continue }
    if unicode.trim(line).is_empty() {
      is_open = false
      continue
    }

    if not is_open { found.push(Block { text: "", line_numbers: [] }) }
    is_open = true
    found[found.size - 1].add_line(line, index + 1)
  }

  found
}

fn Block.add_line(edit self, line: Str, number: Int) {
  if not @text.is_empty() { @text.push('\n') }
  @text.add(line)
  @line_numbers.push(number)
  if line.starts_with(added.prefix) and @stray_line is none { @stray_line = number }
}

// The row counts the block's lines, from 0.
type Reader { scanner: scan.Scanner, line_numbers: [Int], row: Size = 0 }

fn Reader.line(self) -> Int { @line_numbers[@row] }

fn Reader.read_until(edit self, stops: AsciiSet) -> Text {
  text = @scanner.eat_until_one_of(stops)
  @row += text.count("\n")
  text
}

// Reads up to the next mark. Doubled brackets stay doubled, so that the output can be read again.
fn Reader.read_words(edit self) -> Text {
  var words = ""
  loop {
    words.add(@read_until(brackets))
    if @scanner.eat("[[") {
      words.add("[[")
    } else if @scanner.eat("]]") {
      words.add("]]")
    } else {
      return words
    }
  }
}

fn Reader.close_mark(edit self, line: Int) {
  if @scanner.eat("[") {
    fail Mistake {
      line,
      message: "a [ has no ] before the next [. For plain brackets inside a mark, write ( and )",
    }
  }

  if not @scanner.eat("]") { fail Mistake { line, message: "a [ has no ] after it" } }
}

// Every mark in the notes is read by this. If it's within another, which began on `outer_line`, a
// misspelling is reported there, but a season is still reported at its own line.
fn mark_for(label: Str, line: Int, outer_line: Int) -> Part {
  mark = marks.read_mark(label) catch bad {
    fail Mistake { line: outer_line, message: bad.message }
  }

  seasons.check(mark, line)
  mark
}

// Reads what follows the colon in a mark that began on this line.
fn Reader.read_remark(edit self, line: Int) -> Remark {
  var remark: Remark = []
  loop {
    words = @read_until(brackets)
    if not words.is_empty() { remark.push(:words(words)) }
    if @scanner.eat("[[") {
      fail Mistake { line, message: "plain brackets can't stand inside a mark. Write ( and )" }
    }

    if not @scanner.eat("[") { return remark }

    inner_line = @line()
    label = @read_until(label_ends)
    @close_mark(line)
    :phrase(phrase) = mark_for(label, inner_line, outer_line: line)
      else fail Mistake { line, message: "a [ has no ] before the next mark" }
    remark.push(phrase)
  }
}

fn Reader.read_mark(edit self) -> Part {
  line = @line()
  if not @scanner.eat("[") { fail Mistake { line, message: "a ] has no [ before it" } }
  label = @read_until(label_ends)
  has_remark = @scanner.eat(":")
  remark = if has_remark { @read_remark(line) } else { [] }
  @close_mark(line)

  mark = mark_for(label, line, outer_line: line)
  if not has_remark { return mark }
  mark.with_remark(remark)
    else fail Mistake { line, message: "{mark.written()} can't have a remark after a colon" }
}

// A line that begins with a distance begins a paragraph, so a list of places needs no blank lines.
// It's refused where it may only be the rest of a sentence that has wrapped.
fn paragraphs_in(block: Block) -> List<Paragraph> {
  var reader = Reader { scanner: scan.new(block.text), line_numbers: block.line_numbers }
  var found = List<Paragraph>(), current = Paragraph { line: reader.line(), parts: [] }
  loop {
    words = reader.read_words()
    if reader.scanner.is_at_end() {
      current.add_words(words)
      return found + [current]
    }

    (row, line) = (reader.row, reader.line())
    mark = reader.read_mark()
    if mark is :at(_) | :further(_)
        and words.cut_last('\n') is (above, some(indent))
        and indent.is_blank() {
      current.add_words(above)
      line_above = block.line_numbers[row - 1]
      is_under_distance = current.line == line_above and current.begins_with_distance()
      if not is_under_distance and not ends_sentence(above) {
        fail Mistake {
          line,
          message: "a distance begins this line, but the line above doesn't end a sentence. "
            + "Add a blank line between them, or join the two",
        }
      }

      found.push(current)
      current = Paragraph { line, parts: [] }
      current.add_words(indent)
    } else {
      current.add_words(words)
    }

    current.parts.push(mark)
  }
}

fn ends_sentence(words: Str) -> Bool { unicode.trim(words).bytes.last() is some('.' | '!' | '?') }

fn Paragraph.begins_with_distance(self) -> Bool {
  @parts.first_where(part => not (part is :phrase(:words(indent)) and indent.is_blank()))
    is some(:at(_) | :further(_))
}

fn Paragraph.add_words(edit self, words: Str) {
  if not words.is_empty() { @parts.push(:phrase(:words(words))) }
}

fn stray(line: Int) -> Mistake {
  Mistake {
    line,
    message: "the command doesn't print this %% line, and would lose it. "
      + "Put your words on a line without %%",
  }
}

pub fn read(text: Str) -> List<Paragraph> {
  var found = List<Paragraph>()
  for block in blocks(text) {
    paragraphs = paragraphs_in(block) catch mistake {
      if block.stray_line is some(line) and line <= mistake.line { fail stray(line) }
      fail mistake
    }

    if block.stray_line is some(line) { fail stray(line) }
    found.append(paragraphs)
  }

  found
}

pub fn written(parts: [Part]) -> Text { parts.map(part => part.written()).join("") }

// Reading drops a byte order mark from the very start, so one that's among the words needs another.
pub fn file_text(paragraphs: [Text]) -> Text {
  text = paragraphs.join("\n\n") + "\n"
  if text.starts_with(byte_order_mark) { byte_order_mark + text } else { text }
}
