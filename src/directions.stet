// Finds the words in free text that may only be true in one direction. It goes by the word alone,
// since a needless flag on "all right" costs less than a missing one on "keep right".
import unicode

const sides = "left right clockwise anticlockwise counterclockwise"
const slopes = """
  up down uphills downhills climb climbs climbed climbing
  ascent ascents ascend ascends ascended ascending descent descents descend descends descended
  descending incline inclines inclined inclining decline declines declined declining
  rise rises rose risen rising fall falls fell fallen falling drop drops dropped dropping
  """
const order = """
  before beforehand after afterward ahead behind beyond past next previous previously last lastly
  first firstly second third then later earlier until till toward forward onward backward
  headwind headwinds tailwind tailwinds
  """
const compass = "north south east west northeast northwest southeast southwest"

// A distance that isn't marked hasn't been recalculated.
const units = """
  km kms kilometre kilometres kilometer kilometers metre metres meter meters
  mi mile miles yd yds yard yards ft feet
  """

// Where some free text stands: in an end of a from-to mark, in a road's name, or anywhere else.
pub type Setting = end | road | prose

// What a listed word is, which decides where it's flagged.
type Category =
  | direction
  | unit
  | unit_letter  // a unit in "500 m" and "5k", but not in "I'm" or "M41"
  | shorthand    // cue sheets put these in capitals, and in "E40" or "5L" they mean something else
  | end_word     // in an end of a from-to mark, it may stand for the writer's start or finish
  | road_word    // a road's name moves to its other end, where "the road to Osh" leads from Osh

// Every word that can be flagged, in lower case.
const listed: Map<Text, Category> = listed_words()

fn listed_words() -> Map<Text, Category> {
  var words = Map<Text, Category>()
  add_words(edit words, :direction, "{sides} {slopes} {order} {compass}")
  add_forms(edit words, "toward forward onward backward afterward", "s")
  add_forms(edit words, "left right up down {compass}", "ward wards bound erly")
  add_forms(edit words, "left right", "s most hand hander handers")
  add_forms(edit words, "up down", "hill slope stream river wind")
  add_forms(edit words, compass, "ern ernmost most")
  add_words(edit words, :unit, units)
  add_words(edit words, :unit_letter, "m k")
  add_words(edit words, :shorthand, "l r n s e w ne nw se sw")
  add_words(edit words, :end_word, "start finish beginning end")
  add_words(edit words, :road_word, "to at")
  words
}

fn add_words(edit words: Map<Text, Category>, category: Category, more: Str) {
  for word in more.words() {
    if words.has(word) {
      panic("a word is listed twice, and would lose its first category")
    }

    words[word] = category
  }
}

fn add_forms(edit words: Map<Text, Category>, stems: Str, endings: Str) {
  for stem in stems.words() {
    for ending in endings.words() { add_words(edit words, :direction, "{stem}{ending}") }
  }
}

fn category_of(word: Str) -> Category? {
  category = try listed.get(word.lower_ascii())
  if category is :shorthand and word != word.upper_ascii() { none } else { category }
}

fn starts_with_digit(text: Str) -> Bool { text.bytes.first()?.is_digit() else false }

fn ends_with_number(text: Str) -> Bool {
  (rest, _) = unicode.split_suffix_where(text, c => c.is_space() or c == '-')
  rest.bytes.last()?.is_digit() else false
}

fn has_digit_beside(before: Str, after: Str) -> Bool {
  not unicode.split_suffix_where(before, c => unicode.is_digit(c)).1.is_empty()
    or not unicode.split_prefix_where(after, c => unicode.is_digit(c)).0.is_empty()
}

// Anything but a letter ends a word, as in "left-hand" or "40km".
fn listed_words_in(text: Str, setting: Setting) -> List<Text> {
  var found = List<Text>(), rest = text
  while not rest.is_empty() {
    (before, from_word) = unicode.split_prefix_where(rest, c => not unicode.is_letter(c))
    (word, after) = unicode.split_prefix_where(from_word, c => unicode.is_letter(c))
    rest = after
    category = category_of(word) else continue
    is_flagged = match category {
      :direction | :unit => true
      :unit_letter => ends_with_number(before) and not starts_with_digit(after)
      :shorthand => not has_digit_beside(before, after)
      :end_word => setting is :end
      :road_word => setting is :road
    }

    if is_flagged { found.push(word) }
  }

  found
}

// Digits that are joined to a letter before them are part of a name, as in "M41".
fn has_number(word: Str) -> Bool {
  unicode
    .split_where(word, c => not unicode.is_letter(c) and not c.is_digit())
    .any(run => starts_with_digit(run))
}

// Returns the words to flag, as they were written. An end stands where a distance could, as the 42
// does in [from km 30 to 42], so its numbers are flagged too, unless it has a unit to flag instead.
pub fn words_in(text: Str, setting: Setting) -> List<Text> {
  found = listed_words_in(text, setting)
  if setting is not :end or found.any(word => category_of(word) is some(:unit | :unit_letter)) {
    return found
  }

  unicode.words(text)
    .flat_map(word => listed_words_in(word, setting) + if has_number(word) { [word] } else { [] })
}

// Whether `words_in` finds this word in any text. A flag is read again only if this is true of its
// words, so if it missed one, the command would refuse its own output. It goes by `listed` and by
// `words_in` itself, so a new word or setting needs no change here.
pub fn can_be_flagged(word: Str) -> Bool {
  category_of(word) is not none or Setting.all.any(setting => words_in(word, setting).has(word))
}

expect words_in("Left-hand bend, then 40km NORTHWARDS", :prose)
  == ["Left", "then", "km", "NORTHWARDS"]

expect words_in("Bright, upright, cleft, leftovers, éleft", :prose).is_empty()
expect words_in("I'm on route 5 M41, by plan K", :prose).is_empty()
expect words_in("about 42.5 up the M41", :end) == ["42.5", "up"]
expect words_in("the 30 km post", :end) == ["km"]

test "whatever is flagged, in any setting, can be read again in a flag" (
  before: Text,
  after: Text,
) {
  setting = each(Setting.all)
  for word in listed.keys() + ["42.5"] {
    for text in ["{before}{word}{after}", "{before} 5 {word.upper_ascii()} {after}"] {
      for found in words_in(text, setting) {
        expect (found, can_be_flagged(found)) == (found, true)
      }
    }
  }
}
