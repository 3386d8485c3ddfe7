// Where paragraphs begin, against a plain reading of the rule in README.md, a line at a time.
import ./prose

table Opening | text: Str             | is_distance: Bool {
  nothing     | ""                    | false
  words       | "At the mosque"       | false
  distance    | "[km 20]"             | true
  further     | "[+1 km]"             | true
  indented    | " \u{a0}\t[ KM 20 ]"  | true
  later       | "At [km 20]"          | false
  second_mark | "[water] [km 20]"     | false
  from_to     | "[from km 1 to km 2]" | false
  doubled     | "[[km 20]]"           | false
}

table Closing | text: Str           | ends_sentence: Bool {
  nothing     | ""                  | false
  word        | ". Turn at"         | false
  comma       | ","                 | false
  colon       | ":"                 | false
  aside       | " (a shop.)"        | false
  mark        | ". [water: a tap.]" | false
  wrapped     | " [water: a.\ntap]" | false
  wrapped_end | " [turn\nleft]."    | true
  full_stop   | "."                 | true
  exclamation | "!"                 | true
  question    | "?"                 | true
  spaced      | ".\u{a0} \r"        | true
}

// It's two lines if it has a mark that wraps.
data Row { opening: Opening, closing: Closing }

fn Row.text(self) -> Text { "{@opening.text}{@closing.text}" }

fn Row.allows_place_below(self) -> Bool {
  @closing.ends_sentence or (@opening.is_distance and not @text().has('\n'))
}

type Reading = paragraphs_at(List<Int>) | refused_at(Int)

fn expected(rows: [Row]) -> Reading {
  var starts = List<Int>(), line = 1
  for i, row in rows {
    is_under_text = i > 0 and not rows[i - 1].text().is_empty()
    if is_under_text and row.opening.is_distance and not rows[i - 1].allows_place_below() {
      return :refused_at(line)
    }

    if row.opening.is_distance or not (is_under_text or row.text().is_empty()) { starts.push(line) }
    line += 1 + row.text().count("\n")
  }

  :paragraphs_at(starts)
}

fn check(rows: [Row]) {
  text = rows.map(row => row.text()).join("\n")
  found = Reading.paragraphs_at(prose.read(text).map(paragraph => paragraph.line)) catch mistake {
    Reading.refused_at(mistake.line)
  }

  expect (text, found) == (text, expected(rows))
}

test "a distance under any line begins a place, or is refused, as the rule says" {
  above = Row { opening: each(Opening.all), closing: each(Closing.all) }
  for opening in Opening.all {
    below = Row { opening, closing: :nothing }
    check([above, below])
    check([Row { opening: :distance, closing: :full_stop }, above, below])
  }
}

test "any lines are split into paragraphs, or refused, as the rule says" (rows: List<Row>) {
  check(rows)
}

const own_lines: List<Text> = [
  "%% Check, not reversed: \"after\"",
  "%% Fill up: 5 km to water at km 5",
  "%%   5 km of it is gravel",
  "%%   maybe water at km 3",
  "%% Reversed route: 5 km, 0 water stops.",
  "%% Longest gaps without water:",
  "%%   5 km, from the start at km 0 to the finish at km 5",
  "%% Gaps longer than 0 km: 1",
]

// Each paragraph or the mistake, with its line.
fn outcome(lines: [Text]) -> List<(Int, Text)> {
  paragraphs = prose.read(lines.join("\n")) catch mistake {
    return [(mistake.line, mistake.message)]
  }

  paragraphs.map(paragraph => (paragraph.line, prose.written(paragraph.parts)))
}

test "the command's own lines change nothing but line numbers, wherever they're put" (
  rows: List<Row>,
  insertions: List<(u8, u8)>,
) {
  last_line = each("", "\n[mile 3]", "\n%% Mine")
  var lines = (rows.map(row => row.text()).join("\n") + last_line).split('\n').map(l => Text(l))
  var wanted = outcome(lines)
  for (position, choice) in insertions {
    at = Int(position) % (lines.size + 1)
    lines.insert(at, own_lines[Int(choice) % own_lines.size])
    wanted = wanted.map(((line, text)) => (if line > at { line + 1 } else { line }, text))
    expect outcome(lines) == wanted
  }
}
