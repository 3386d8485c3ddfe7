// Where paragraphs begin: two cases, and then a plain reading of the rule in README.md.
import ./helpers { mistake_in, told }
import ./prose

const wrapped = "a distance begins this line, but the line above doesn't end a sentence. "
  + "Add a blank line between them, or join the two"

test "a sentence that wraps just before its distance is refused" {
  expect mistake_in("""
    [km 0] [start on M41] in Osh.
    [km 5] Shop.
    At the mosque, [turn left] at
    [km 20], by the bridge.
    [km 50] [finish]
    """)
    == "4: {wrapped}"
  expect mistake_in(
    "[km 0] [start]\n\nNever camp by the river at\n[km 20], which floods.\n\n[km 50] [finish]\n"
  ) == "4: {wrapped}"
}

test "a place needs no blank line below a sentence, or below a line that begins with a distance" {
  text = """
    Marta's notes.
    [km 0] [start on M41] in Osh
    [km 20] At the mosque, [turn left onto the old road] by
    the bridge!
    [+5 km] Shop
    [km 50] [finish] in Mady
    """
  expect told(text) == [
    "Marta's notes.",
    "[km 0] [start on the old road] in Mady",
    "[km 25] Shop",
    "[km 30] At the mosque, [turn right onto M41] by\nthe bridge!",
    "[km 50] [finish] in Osh",
  ]
}

table Opening | text: Str             | is_distance: Bool {
  nothing     | ""                    | false
  words       | "At the mosque"       | false
  distance    | "[km 20]"             | true
  further     | "[+1 km]"             | true
  indented    | " \u{a0}\t[ KM 20 ]"  | true
  later       | "At [km 20]"          | false
  second_mark | "[water] [km 20]"     | false
  from_to     | "[from km 1 to km 2]" | false
  doubled     | "[[km 20]]"           | false
}

table Closing | text: Str           | ends_sentence: Bool {
  nothing     | ""                  | false
  word        | ". Turn at"         | false
  comma       | ","                 | false
  colon       | ":"                 | false
  aside       | " (a shop.)"        | false
  mark        | ". [water: a tap.]" | false
  wrapped     | " [water: a.\ntap]" | false
  wrapped_end | " [turn\nleft]."    | true
  full_stop   | "."                 | true
  exclamation | "!"                 | true
  question    | "?"                 | true
  spaced      | ".\u{a0} \r"        | true
}

// It's two lines if it has a mark that wraps.
data Row { opening: Opening, closing: Closing }

fn Row.text(self) -> Text { "{@opening.text}{@closing.text}" }

fn Row.allows_place_below(self) -> Bool {
  @closing.ends_sentence or (@opening.is_distance and not @text().has('\n'))
}

type Reading = paragraphs_at(List<Int>) | refused_at(Int)

fn expected(rows: [Row]) -> Reading {
  var starts = List<Int>(), line = 1
  for i, row in rows {
    is_under_text = i > 0 and not rows[i - 1].text().is_empty()
    if is_under_text and row.opening.is_distance and not rows[i - 1].allows_place_below() {
      return :refused_at(line)
    }

    if row.opening.is_distance or not (is_under_text or row.text().is_empty()) { starts.push(line) }
    line += 1 + row.text().count("\n")
  }

  :paragraphs_at(starts)
}

fn check(rows: [Row]) {
  text = rows.map(row => row.text()).join("\n")
  found = Reading.paragraphs_at(prose.read(text).map(paragraph => paragraph.line)) catch mistake {
    Reading.refused_at(mistake.line)
  }

  expect (text, found) == (text, expected(rows))
}

test "a distance under any line begins a place, or is refused, as the rule says" {
  above = Row { opening: each(Opening.all), closing: each(Closing.all) }
  for opening in Opening.all {
    below = Row { opening, closing: :nothing }
    check([above, below])
    check([Row { opening: :distance, closing: :full_stop }, above, below])
  }
}

test "any lines are split into paragraphs, or refused, as the rule says" (rows: List<Row>) {
  check(rows)
}

const own_lines: List<Text> = [
  "%% Check, not reversed: \"after\"",
  "%% Fill up: 5 km to water at km 5",
  "%%   5 km of it is gravel",
  "%%   maybe water at km 3",
  "%% Reversed route: 5 km, 0 water stops.",
  "%% Longest gaps without water:",
  "%%   5 km, from the start at km 0 to the finish at km 5",
  "%% Gaps longer than 0 km: 1",
]

// Each paragraph or the mistake, with its line.
fn outcome(lines: [Text]) -> List<(Int, Text)> {
  paragraphs = prose.read(lines.join("\n")) catch mistake {
    return [(mistake.line, mistake.message)]
  }

  paragraphs.map(paragraph => (paragraph.line, prose.written(paragraph.parts)))
}

test "the command's own lines change nothing but line numbers, wherever they're put" (
  rows: List<Row>,
  insertions: List<(u8, u8)>,
) {
  last_line = each("", "\n[mile 3]", "\n%% Mine")
  var lines = (rows.map(row => row.text()).join("\n") + last_line).split('\n').map(l => Text(l))
  var wanted = outcome(lines)
  for (position, choice) in insertions {
    at = Int(position) % (lines.size + 1)
    lines.insert(at, own_lines[Int(choice) % own_lines.size])
    wanted = wanted.map(((line, text)) => (if line > at { line + 1 } else { line }, text))
    expect outcome(lines) == wanted
  }
}
