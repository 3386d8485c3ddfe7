// The lines that the program adds. They're only true of one direction, so they're dropped when
// notes are read, and so they have to be told from anything that a rider wrote.
import ./directions
import ./marks { Kind, Km, km_text, parse_km }

pub const prefix = "%%"

// A gap that doesn't begin at water begins at the start, and likewise ends at the finish.
pub data GapEnd { km: Km, has_water: Bool }

// A from-to mark that names an earlier distance than that of the place which it's at, or below.
pub data LateMark { from: Km, words_at: Km, is_below: Bool }

pub type Line =
  | flag(Set<Text>)
  | trailing_words(Kind, words_at: Km)
  | late_mark(LateMark)
  | fill_up(is_at_water: Bool, length: Km, to: GapEnd)
  | cover(length: Km, Kind)
  | maybe_water(Km)
  | totals(length: Km, water_stops: Int, doubtful: Int)
  | gaps_heading
  | gap(length: Km, from: GapEnd, to: GapEnd)
  | long_gaps(carry: Km, count: Int)

// The lines to print below each place that has any, by the place's index.
pub type LinesByPlace = Map<Size, List<Line>>

fn GapEnd.written(self, if_dry: Str) -> Text {
  "{if @has_water { "water" } else { if_dry }} at km {km_text(@km)}"
}

pub fn Line.written(self) -> Text {
  text = match self {
    :flag(words) => "Check, not reversed: {words.map(word => "\"{word}\"").join(", ")}"
    :trailing_words(kind, words_at) =>
      "Check, may be about this {kind.written()}: the words at km {km_text(words_at)}"
    :late_mark(mark) => {
      words = "the words {if mark.is_below { "below" } else { "at" }} km {km_text(mark.words_at)}"
      "Check, may apply from km {km_text(mark.from)}: {words}"
    }
    :fill_up(is_at_water, length, to) => {
      advice = if is_at_water { "Fill up" } else { "Start full" }
      "{advice}: {km_text(length)} km to {to.written("the finish")}"
    }
    :cover(length, kind) => "  {km_text(length)} km of it is {kind.written()}"
    :maybe_water(km) => "  maybe water at km {km_text(km)}"
    :totals(length, water_stops, doubtful) => {
      others = if doubtful == 0 { "" } else { ", {doubtful.with_commas()} doubtful" }
      "Reversed route: {km_text(length)} km, {water_stops.with_noun("water stop")}{others}."
    }
    :gaps_heading => "Longest gaps without water:"
    :gap(length, from, to) =>
      "  {km_text(length)} km, from {from.written("the start")} to {to.written("the finish")}"
    :long_gaps(carry, count) => "Gaps longer than {km_text(carry)} km: {count.with_commas()}"
  }

  "{prefix} {text}"
}

// A rider's word is still theirs if they put it in quotes, unless it's one that could be flagged.
fn read_flag(list: Str) -> Line? {
  var words = Set<Text>()
  for quoted in list.split_text(", ") {
    word = try (try quoted.strip_prefix("\"")).strip_suffix("\"")
    if not directions.can_be_flagged(word) or word.find_in(marks.label_ends) is not none {
      return none
    }

    words.add(word)
  }

  :flag(words)
}

fn read_count(number: Str) -> Int? { number.replace(",", "").parse_digits(10) }

// The program prints only the names that a mark can give a stretch. Reading the name in a mark
// keeps those rules in one place: it's one word, isn't a direction word, and isn't "from".
fn read_kind(name: Str) -> Kind? {
  if name.find_in(marks.label_ends) is not none { return none }
  mark = marks.read_mark("{name} ends") catch _ { return none }
  if mark is :ends(kind) { kind } else { none }
}

fn read_gap_end(text: Str) -> GapEnd? {
  (what, number) = text.cut_text(" at km ")
  GapEnd { km: try parse_km(try number), has_water: what == "water" }
}

// This only picks out the values, and leaves `is_own` to check what lies between them.
fn read(line: Str) -> Line? {
  match line.words().list() {
    [_, "Check,", "not", ..] => read_flag(try line.cut_text(": ").1)
    [_, "Check,", "may", "be", "about", "this", name, .., words_at] =>
      :trailing_words(try read_kind(try name.strip_suffix(":")), try parse_km(words_at))
    [_, "Check,", "may", "apply", "from", "km", from, .., position, "km", words_at] => :late_mark(
      LateMark {
        from: try parse_km(try from.strip_suffix(":")),
        words_at: try parse_km(words_at),
        is_below: position == "below",
      }
    )
    [_, verb, _, length, "km", "to", ..] =>
      :fill_up(verb == "Fill", try parse_km(length), try read_gap_end(try line.cut_text(" to ").1))
    [_, length, "km", "of", "it", "is", name] => :cover(try parse_km(length), try read_kind(name))
    [_, "maybe", "water", "at", "km", km] => :maybe_water(try parse_km(km))
    [_, "Reversed", "route:", length, "km,", stops, .., doubtful, "doubtful."] =>
      :totals(try parse_km(length), try read_count(stops), try read_count(doubtful))
    [_, "Reversed", "route:", length, "km,", stops, ..] =>
      :totals(try parse_km(length), try read_count(stops), 0)
    [_, "Longest", ..] => :gaps_heading
    [_, length, "km,", "from", ..] => {
      (from, to) = (try line.cut_text(" from ").1).cut_text(" to ")
      :gap(try parse_km(length), try read_gap_end(from), try read_gap_end(try to))
    }
    [_, "Gaps", "longer", "than", carry, "km:", count] =>
      :long_gaps(try parse_km(carry), try read_count(count))
    else => none
  }
}

// Whether the program prints such a line, to the letter.
pub fn is_own(line: Str) -> Bool {
  line.starts_with(prefix) and read(line) is some(own) and own.written() == line
}
