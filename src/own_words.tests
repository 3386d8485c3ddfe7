// Arbitrary prose is put wherever it can stand. The writer's words are kept with their place, and
// the direction words among them are flagged. Nothing here is taken from the program.
import unicode
import ./helpers { expect_told, refused_at, with_flag }
import ./word_lists {
  Case, end_words, misleading, month_spellings, road_words, shorthand, units_text,
}

// What follows a piece of prose. Many of these mean something to the program in other positions.
table Joint | text: Str {
  space     | " "
  nothing   | ""
  hyphen    | "-"
  digit     | "7"
  metres    | "m"
  accent    | "é"
  colon     | ": "
  wide      | "\u{a0}"
  bom       | "\u{feff}"
  newline   | "\n"
  indent    | " \r\n\t"
  blank     | "\n\n"
  percents  | "%%"
  opening   | "["
  closing   | "]"
  mark      | "[km 1]"
}

type Piece =
  | anything(Text)
  | character(Char)
  | misleading(u16, Case)
  | shorthand(u8, Case)
  | end_word(u8, Case)
  | road_word(u8, Case)
  | month(u8, Case)

type Prose = List<(Piece, Joint)>

fn text_of(prose: Prose) -> Text {
  var said = ""
  for (piece, joint) in prose {
    match piece {
      :anything(text) => said.add(text)
      :character(char) => said.push_char(char)
      :misleading(n, case) => said.add(case.spelling(misleading[Int(n) % misleading.size]))
      :shorthand(n, case) =>
        said.add(case.spelling(shorthand[Int(n) % shorthand.size].lower_ascii()))
      :end_word(n, case) => said.add(case.spelling(end_words[Int(n) % end_words.size]))
      :road_word(n, case) => said.add(case.spelling(road_words[Int(n) % road_words.size]))
      :month(n, case) => said.add(case.spelling(month_spellings[Int(n) % month_spellings.size]))
    }

    said.add(joint.text)
  }

  // A line that began with %% would be refused, as src/added.tests shows.
  said.replace("\n%%", "\n %%")
}

// `also` has the words that mislead just where these stand.
fn misleading_in(own_words: Str, also: [Text] = []) -> List<Text> {
  var found = List<Text>(), word = "", is_after_number = false, is_after_digit = false
  for char in "{own_words} ".chars {
    if unicode.is_letter(char) {
      word.push_char(char)
      continue
    }

    is_unit_letter = word.lower_ascii() is "m" | "k" and is_after_number and not char.is_digit()
    is_shorthand = shorthand.has(word) and not is_after_digit and not unicode.is_digit(char)
    is_listed = misleading.has(word.lower_ascii()) or also.has(word.lower_ascii())
    if is_listed or is_unit_letter or is_shorthand { found.push(word) }
    is_after_digit = unicode.is_digit(char)
    is_after_number =
      char.is_digit() or (is_after_number and word.is_empty() and (char.is_space() or char == '-'))
    word.clear()
  }

  found
}

// In an end of a from-to mark, a number misleads too, unless there's a unit to flag.
fn misleading_in_end(name: Str) -> List<Text> {
  has_unit = misleading_in(name).any(word => "m k {units_text}".words().has(word.lower_ascii()))
  if has_unit { return misleading_in(name, end_words) }
  var found = List<Text>()
  for word in name.split(' ') {
    found.append(misleading_in(word, end_words))
    chars = " {word}".char_list()
    has_number = any i in 1..chars.size {
      chars[i].is_digit() and not chars[i - 1].is_digit() and not unicode.is_letter(chars[i - 1])
    }

    if has_number { found.push(word) }
  }

  found
}

// A paragraph as it should be printed, given all of the writer's words that are in it.
fn flagged(paragraph: Str, own_words: Str) -> Text {
  with_flag(paragraph, misleading_in(own_words))
}

fn is_break(line: Str) -> Bool { line.char_list().all(c => c.is_space()) }

fn paragraphs_of(text: Str) -> List<Text> {
  runs = text.split('\n').list().split_where(line => is_break(line))
  runs.filter(run => not run.is_empty()).map(run => run.map(line => line.trim_end()).join("\n"))
}

// The prose goes on from a mark, and any further paragraphs in it are remarks.
fn told_after(marks: Str, prose: Str) -> List<Text> {
  var told = List<Text>()
  for i, paragraph in paragraphs_of("*{prose}") {
    told.push(flagged(if i == 0 { marks + paragraph[1..] } else { paragraph }, paragraph))
  }

  told
}

fn outside_marks(prose: Prose) -> Text {
  " " + text_of(prose).replace("[", "[[").replace("]", "]]")
}

// Each place goes directly under the text above it, unless that has to be refused.
fn with_places(title: Str, places: [Text]) -> Text {
  var text = Text(title)
  for place in places {
    above = text.cut_last('\n').1 else text
    is_ended = [".", "!", "?"].any(stop => unicode.trim(above).ends_with(stop))
    if not (is_ended or is_break(above) or above.starts_with("[km ")) {
      expect refused_at("{text}\n{place}") == text.count("\n") + 2
      text.add("\n")
    }

    text.add("\n{place}")
  }

  text
}

test "any prose stays with its place, or between its places, and is flagged" (
  top: Prose,
  start: Prose,
  middle: Prose,
  finish: Prose,
) {
  (t, a, b, c) =
    (outside_marks(top), outside_marks(start), outside_marks(middle), outside_marks(finish))
  at_start = told_after("[km 9] [finish]", a)
  at_middle = told_after("[km 7]", b)
  at_finish = told_after("[km 0] [start]", c)
  expect_told(
    with_places("Title{t}", ["[km 0] [start]{a}", "[km 2]{b}", "[km 9] [finish]{c}"]),
    told_after("Title", t)
      + at_finish[..1]
      + at_middle[1..]
      + at_middle[..1]
      + at_start[1..]
      + at_start[..1]
      + at_finish[1..],
  )
}

// A mark can't hold plain brackets or the end of a paragraph.
fn after_colon(prose: Prose) -> Text {
  paragraphs_of("*{text_of(prose).replace("[", "(").replace("]", ")")}*").join("\n") + "."
}

test "any warning moves with its stretch, and any water remark stays, and both are flagged" (
  climb: Prose,
  gravel: Prose,
  water: Prose,
) {
  (steep, rough, wet) = (after_colon(climb), after_colon(gravel), after_colon(water))
  mark = each("water", "maybe water")
  text = "[km 0] [start] [climb begins:{steep}]\n\n[km 2] [gravel begins:{rough}]\n\n"
    + "[km 5] [{mark}:{wet}] [climb ends]\n\n[km 9] [gravel ends] [finish]"
  expect_told(text, [
    flagged("[km 0] [gravel begins:{rough}] [start]", rough),
    flagged("[km 4] [{mark}:{wet}] [descent begins:{steep}]", "{wet} {steep}"),
    "[km 7] [gravel ends]",
    "[km 9] [finish] [descent ends]",
  ])
}

// A name is words with single spaces between them. It has no bracket and no colon.
fn name_from(prose: Prose) -> Text {
  text = text_of(prose).replace("[", "(").replace("]", ")").replace(":", ";")
  unicode.words("the {text} one").join(" ")
}

// The name in an end of a from-to mark has no "to" either.
fn end_from(prose: Prose) -> Text {
  name_from(prose).split(' ').filter(word => word.lower_ascii() != "to").join(" ")
}

fn has_month(name: Str) -> Bool {
  spaced = name.chars.map(char => if unicode.is_letter(char) { char.lower_ascii() } else { ' ' })
  Text.from_chars(spaced).words().any(word => month_spellings.has(word))
}

test "any name of a road or a place is kept, and flagged where it's printed" (
  first_road: Prose,
  second_road: Prose,
  origin: Prose,
  goal: Prose,
) {
  (one, two) = (name_from(first_road), name_from(second_road))
  (from, to) = (end_from(origin), end_from(goal))
  text = "[km 0] [start on {one}]\n[km 2] [turn left onto {two}]\n"
    + "[km 9] [finish] [from {from} to {to}]"
  if has_month(from) and has_month(to) {
    expect refused_at(text) == 3
    return
  }

  expect_told(text, [
    with_flag(
      "[km 0] [start on {two}] [from {to} to {from}]",
      misleading_in(two, road_words) + misleading_in_end(to) + misleading_in_end(from),
    ),
    with_flag("[km 7] [turn right onto {one}]", misleading_in(one, road_words)),
    "[km 9] [finish]",
  ])
}
