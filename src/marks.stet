// The marks that notes can hold, and how each one is spelled between its brackets.
import unicode
import ./directions

// Distances are exact to the metre, so that reversing them never rounds.
pub type Distance = Decimal(3)
pub type Km = Distance where it >= 0

pub table Side | opposite: Side {
  left         | :right
  right        | :left
}

pub table Bend | verb: Str {
  slight       | "bear"
  square       | "turn"
  sharp        | "turn sharp"
}

pub type Turn = straight | bend(Bend, Side)

// A road's name, or none if the notes don't give it.
pub type Road = Text?

// One end of a from-to mark. A distance here is counted as a place's is, but doesn't make a place.
// The start and the finish are those of the route.
pub type End = named(Text) | at(Km) | start | finish

// Words, or a mark that needs no place on the route and so can stand anywhere.
pub type Phrase = words(Text) | side(Side) | from_to(End, End)

// Free text: a paragraph with no distance in it, or what follows the colon in a mark.
pub type Remark = List<Phrase>

// What a stretch is. Any other kind, such as gravel or a tunnel, is the same in both directions.
pub type Kind = climb | descent | other(Text)

pub fn Kind.opposite(self) -> Kind {
  match self {
    :climb => :descent
    :descent => :climb
    :other(name) => :other(name)
  }
}

// Whether a rider can count on some water.
pub table Supply | keywords: Str {
  sure           | "water"
  doubtful       | "maybe water"
}

// A paragraph is a list of these.
pub type Part =
  | phrase(Phrase)
  | at(Km)       // the distance from the start
  | further(Km)  // the distance from the place before
  | start(Road)
  | junction(Turn, Road)  // the road is the one being entered
  | finish
  | begins(Kind, Remark)  // a stretch, with its warning
  | ends(Kind)
  | water(Supply, Side?, Remark)

// Something that's wrong with the notes, and that only their owner can mend.
pub data Mistake { line: Int, message: Text }

// Why the text between two brackets can't be read. Only the caller knows its line.
pub data BadMark { message: Text }

pub fn km_text(km: Km) -> Text { km.text().without_trailing_zeros() }

// `Distance.read` also takes a sign or an exponent, and would make km 20 of a mistyped "2e1".
pub fn parse_km(number: Str) -> Km? {
  km = try Km.of(try Distance.read(number))
  is_plain = number[0].is_digit() and number.bytes.all(byte => byte.is_digit() or byte == '.')
  if is_plain { km } else { none }
}

fn read_km(number: Str) -> Km {
  parse_km(number)
    else fail BadMark { message: "\"{number}\" isn't a distance such as 12 or 12.345" }
}

fn read_end(words: [Str]) -> End {
  if words is [unit, number] and unit.equals_no_case_ascii("km") { return :at(read_km(number)) }

  name = words.join(" ")
  match name.lower_ascii() {
    "start" | "the start" => :start
    "finish" | "the finish" => :finish
    else => :named(name)
  }
}

// Reads the words after "from". With a second "to", there'd be no telling where a name ends.
fn read_from_to(words: [Str]) -> Phrase {
  ends = words.split_where(word => word.equals_no_case_ascii("to"))
  if ends is [origin, goal] and not origin.is_empty() and not goal.is_empty() {
    return :from_to(read_end(origin), read_end(goal))
  }

  fail BadMark { message: "write [from PLACE to PLACE], with just one \"to\"" }
}

fn read_turn(keywords: [Text]) -> Turn? {
  if keywords is ["go", "straight"] { return :straight }
  side = try Side.from_name(try keywords.last())
  verb = keywords[..keywords.size - 1].join(" ")
  :bend(try Bend.all.first_where(bend => bend.verb == verb), side)
}

// Reads a mark such as "bear left onto the old road".
fn read_junction(words: [Str], keywords: [Text]) -> Part? {
  onto = keywords.find("onto") else return :junction(try read_turn(keywords), none)
  if onto == words.size - 1 { return none }
  :junction(try read_turn(keywords[..onto]), words[onto + 1..].join(" "))
}

fn read_supply(keywords: [Text]) -> Supply? {
  name = keywords.join(" ")
  Supply.all.first_where(supply => supply.keywords == name)
}

// Reads a mark such as "maybe water on the left".
fn read_water(keywords: [Text]) -> Part? {
  [.., "on", "the", word] = keywords else return :water(try read_supply(keywords), none, [])
  :water(try read_supply(keywords[..keywords.size - 3]), try Side.from_name(word), [])
}

fn read_kind(word: Str) -> Kind {
  match word {
    "climb" => :climb
    "descent" => :descent
    _ if directions.words_in(word, :prose).is_empty() => :other(word)
    else => fail BadMark {
      message: "a stretch called \"{word}\" can't be reversed. Use climb, descent or warning",
    }
  }
}

// These end a mark's keywords and names, so no name has one.
pub const label_ends = ascii_set("[]:")

// Reads the text of a mark, up to any colon. Its keywords may be in either case.
pub fn read_mark(label: Str) -> Part {
  words = unicode.words(label)
  keywords = words.map(word => unicode.lower(word))
  match keywords {
    [word] if Side.from_name(word) is some(side) => :phrase(:side(side))
    ["from", ..] => :phrase(read_from_to(words[1..]))
    ["km", _] => :at(read_km(words[1]))
    [number, "km"] if number.starts_with("+") => :further(read_km(words[0][1..]))
    ["start"] => :start(none)
    ["start", "on", _, ..] => :start(words[2..].join(" "))
    ["finish"] => :finish
    [kind, "begins"] => :begins(read_kind(kind), [])
    [kind, "ends"] => :ends(read_kind(kind))
    else => read_junction(words, keywords) else read_water(keywords) else fail BadMark {
      message: "[{words.join(" ")}] isn't a mark. For plain brackets, write [[ and ]]",
    }
  }
}

// Returns the mark with a remark after its colon, or none if it can't have one.
pub fn Part.with_remark(self, remark: Remark) -> Part? {
  match self {
    :begins(kind, _) => :begins(kind, remark)
    :water(supply, side, _) => :water(supply, side, remark)
    else => none
  }
}

pub fn Kind.written(self) -> Text {
  match self {
    :climb => "climb"
    :descent => "descent"
    :other(name) => name
  }
}

fn after_colon(remark: Remark) -> Text {
  if remark.is_empty() { "" } else { ":" + remark.map(phrase => phrase.written()).join("") }
}

fn End.written(self) -> Text {
  match self {
    :named(name) => name
    :at(km) => "km {km_text(km)}"
    :start => "the start"
    :finish => "the finish"
  }
}

fn Phrase.written(self) -> Text {
  match self {
    :words(text) => text
    :side(side) => "[{side.name}]"
    :from_to(origin, goal) => "[from {origin.written()} to {goal.written()}]"
  }
}

fn Turn.written(self) -> Text {
  match self {
    :straight => "go straight"
    :bend(bend, side) => "{bend.verb} {side.name}"
  }
}

pub fn Part.written(self) -> Text {
  match self {
    :phrase(phrase) => phrase.written()
    :at(km) => "[km {km_text(km)}]"
    :further(km) => "[+{km_text(km)} km]"
    :start(none) => "[start]"
    :start(some(road)) => "[start on {road}]"
    :junction(turn, none) => "[{turn.written()}]"
    :junction(turn, some(road)) => "[{turn.written()} onto {road}]"
    :finish => "[finish]"
    :begins(kind, warning) => "[{kind.written()} begins{after_colon(warning)}]"
    :ends(kind) => "[{kind.written()} ends]"
    :water(supply, none, remark) => "[{supply.keywords}{after_colon(remark)}]"
    :water(supply, some(side), remark) =>
      "[{supply.keywords} on the {side.name}{after_colon(remark)}]"
  }
}

// The two ends of every from-to mark in a part, in the order that they're written.
pub fn Part.from_to_marks(self) -> List<(End, End)> {
  match self {
    :phrase(phrase) => phrase.from_to_marks()
    :begins(_, remark) | :water(_, _, remark) => remark.flat_map(phrase => phrase.from_to_marks())
    :at(_) | :further(_) | :start(_) | :junction(_, _) | :finish | :ends(_) => []
  }
}

pub fn Part.from_to_ends(self) -> List<End> {
  @from_to_marks().flat_map(((origin, goal)) => [origin, goal])
}

fn Phrase.from_to_marks(self) -> List<(End, End)> {
  if self is :from_to(origin, goal) { [(origin, goal)] } else { [] }
}

// The writer's own words are never rewritten. These are the ones in a part that may now mislead.
pub fn Part.words_to_check(self) -> List<Text> {
  match self {
    :phrase(phrase) => phrase.words_to_check()
    :start(road) | :junction(_, road) => directions.words_in(road else "", :road)
    :begins(_, remark) | :water(_, _, remark) => remark.flat_map(phrase => phrase.words_to_check())
    :at(_) | :further(_) | :finish | :ends(_) => []
  }
}

fn Phrase.words_to_check(self) -> List<Text> {
  match self {
    :words(text) => directions.words_in(text, :prose)
    :side(_) => []
    :from_to(origin, goal) => origin.words_to_check() + goal.words_to_check()
  }
}

fn End.words_to_check(self) -> List<Text> {
  match self {
    :named(name) => directions.words_in(name, :end)
    :at(_) | :start | :finish => []
  }
}
