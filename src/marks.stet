// The marks that notes can hold, and how each one is spelled between its brackets.
import unicode

// Distances are exact to the metre, so that reversing them never rounds.
pub type Distance = Decimal(3)
pub type Km = Distance where it >= 0

pub table Side | opposite: Side {
  left         | :right
  right        | :left
}

// Words, or a mark that needs no place on the route and so can stand anywhere.
pub type Phrase =
  | words(Text)
  | side(Side)
  | journey(Text, Text)  // from one to the other

// A paragraph is a list of these.
pub type Part =
  | phrase(Phrase)
  | at(Km)       // the distance from the start
  | further(Km)  // the distance from the place before

// Something that's wrong with the notes, and that only their owner can mend.
pub data Mistake { line: Int, message: Text }

pub fn km_text(km: Km) -> Text { km.text().without_trailing_zeros() }

fn read_km(number: Str, line: Int) -> Km {
  if Distance.read(number) is some(distance)
      and Km.of(distance) is some(km)
      and number[0].is_digit() {
    return km
  }

  fail Mistake { line, message: "\"{number}\" isn't a distance such as 12 or 12.345" }
}

// Reads the words after "from". With a second "to", there'd be no telling where a name ends.
fn read_journey(words: [Str], line: Int) -> Phrase {
  ends = words.split_where(word => word.equals_no_case_ascii("to"))
  if ends is [origin, goal] and not origin.is_empty() and not goal.is_empty() {
    return :journey(origin.join(" "), goal.join(" "))
  }

  fail Mistake { line, message: "write [from PLACE to PLACE], with just one \"to\"" }
}

// Reads the text between a mark's brackets. Its keywords may be in either case.
pub fn read_mark(label: Str, line: Int) -> Part {
  words = unicode.words(label)
  keywords = words.map(word => word.lower_ascii())
  match keywords {
    [word] if Side.from_name(word) is some(side) => :phrase(:side(side))
    ["from", ..] => :phrase(read_journey(words[1..], line))
    ["km", number] => :at(read_km(number, line))
    [number, "km"] if number.starts_with("+") => :further(read_km(number[1..], line))
    else => fail Mistake {
      line,
      message: "[{words.join(" ")}] isn't a mark. For plain brackets, write [[ and ]]",
    }
  }
}

fn Phrase.written(self) -> Text {
  match self {
    :words(text) => text
    :side(side) => "[{side.name}]"
    :journey(origin, goal) => "[from {origin} to {goal}]"
  }
}

pub fn Part.written(self) -> Text {
  match self {
    :phrase(phrase) => phrase.written()
    :at(km) => "[km {km_text(km)}]"
    :further(km) => "[+{km_text(km)} km]"
  }
}
