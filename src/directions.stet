// Finds the words in free text that may only be true in one direction. It goes by the word alone,
// since a needless flag on "all right" costs less than a missing one on "keep right".
import unicode

const sides = "left right clockwise anticlockwise counterclockwise"
const slopes = """
  up down uphills downhills climb climbs climbed climbing
  ascent ascents ascend ascends ascended ascending descent descents descend descends descended
  descending incline inclines inclined inclining decline declines declined declining
  rise rises rose risen rising fall falls fell fallen falling drop drops dropped dropping
  """
const order = """
  before beforehand after afterward ahead behind beyond past next previous previously last lastly
  first firstly second third then later earlier until till toward forward onward backward
  headwind headwinds tailwind tailwinds
  """
const compass = "north south east west northeast northwest southeast southwest"

// A distance that isn't marked hasn't been recalculated.
const units = """
  km kms kilometre kilometres kilometer kilometers metre metres meter meters
  mi mile miles yd yds yard yards ft feet
  """

// These are units in "500 m" and "5k", but not in "I'm" or "M41".
const unit_letters = "m k"

// In an end of a from-to mark, these may stand for the writer's start or finish.
const end_words = "start finish beginning end"

// A road's name moves to the junction at its other end, where "the road to Osh" leads from Osh, and
// "M41 at the mosque" has no mosque.
const road_words = "to at"

fn listed_words() -> Set<Text> {
  var words = Set<Text>()
  for word in "{sides} {slopes} {order} {compass} {units}".words() {
    words.add(word)
    if word.ends_with("ward") { words.add("{word}s") }
  }

  add_forms(edit words, "left right up down {compass}", "ward wards bound erly")
  add_forms(edit words, "left right", "s most hand hander handers")
  add_forms(edit words, "up down", "hill slope stream river wind")
  add_forms(edit words, compass, "ern ernmost most")
  words
}

fn add_forms(edit words: Set<Text>, stems: Str, endings: Str) {
  for stem in stems.words() {
    for ending in endings.words() { words.add("{stem}{ending}") }
  }
}

const direction_words: Set<Text> = listed_words()

fn is_direction_word(word: Str) -> Bool { direction_words.has(word.lower_ascii()) }

fn is_among(words: Str, word: Str) -> Bool {
  words.words().any(listed => listed.equals_no_case_ascii(word))
}

fn is_unit(word: Str) -> Bool { is_among(units, word) or is_among(unit_letters, word) }

fn starts_with_digit(text: Str) -> Bool { text.bytes.first()?.is_digit() else false }

fn ends_with_number(text: Str) -> Bool {
  (rest, _) = unicode.split_suffix_where(text, c => c.is_space() or c == '-')
  rest.bytes.last()?.is_digit() else false
}

// Cue sheets put these in capitals. In "E40" or "5L" they mean something else.
fn is_shorthand(before: Str, word: Str, after: Str) -> Bool {
  word is "L" | "R" | "N" | "S" | "E" | "W" | "NE" | "NW" | "SE" | "SW"
    and unicode.split_suffix_where(before, c => unicode.is_digit(c)).1.is_empty()
    and unicode.split_prefix_where(after, c => unicode.is_digit(c)).0.is_empty()
}

// Returns them as they were written. Anything but a letter ends a word, as in "left-hand" or
// "40km". `also` lists any that mislead just where this text stands.
pub fn words_in(text: Str, also: Str = "") -> List<Text> {
  var found = List<Text>(), rest = text
  while not rest.is_empty() {
    (before, from_word) = unicode.split_prefix_where(rest, c => not unicode.is_letter(c))
    (word, after) = unicode.split_prefix_where(from_word, c => unicode.is_letter(c))
    is_unit_letter =
      ends_with_number(before) and is_among(unit_letters, word) and not starts_with_digit(after)
    is_listed = is_direction_word(word) or is_among(also, word)
    if is_listed or is_unit_letter or is_shorthand(before, word, after) { found.push(word) }
    rest = after
  }

  found
}

pub fn words_in_road(name: Str) -> List<Text> { words_in(name, road_words) }

// Digits that are joined to a letter before them are part of a name, as in "M41".
fn has_number(word: Str) -> Bool {
  unicode
    .split_where(word, c => not unicode.is_letter(c) and not c.is_digit())
    .any(run => starts_with_digit(run))
}

// This is for a name that stands where a distance could, as the 42 does in [from km 30 to 42]. If
// the name has a unit, that's flagged in place of its numbers.
pub fn words_in_end(name: Str) -> List<Text> {
  found = words_in(name, end_words)
  if found.any(word => is_unit(word)) { return found }
  unicode.words(name)
    .flat_map(word => words_in(word, end_words) + if has_number(word) { [word] } else { [] })
}

// Whether the functions above find this word in any text.
pub fn can_be_flagged(word: Str) -> Bool {
  is_direction_word(word)
    or is_among(unit_letters, word)
    or is_among(road_words, word)
    or words_in_end(word).has(word)
}

expect words_in("Left-hand bend, then 40km NORTHWARDS") == ["Left", "then", "km", "NORTHWARDS"]
expect words_in("Bright, upright, cleft, leftovers, éleft").is_empty()
expect words_in("I'm on route 5 M41, by plan K").is_empty()
expect words_in_end("about 42.5 up the M41") == ["42.5", "up"]
expect words_in_end("the 30 km post") == ["km"]
