// The marks that notes can hold, and how each one is spelled between its brackets.
import unicode

// Distances are exact to the metre, so that reversing them never rounds.
pub type Distance = Decimal(3)
pub type Km = Distance where it >= 0

// A paragraph is a list of these. All but `words` are marks.
pub type Part =
  | words(Text)
  | at(Km)       // the distance from the start
  | further(Km)  // the distance from the place before

// Something that's wrong with the notes, and that only their owner can mend.
pub data Mistake { line: Int, message: Text }

pub fn km_text(km: Km) -> Text { km.text().without_trailing_zeros() }

fn read_km(number: Str, line: Int) -> Km {
  if Distance.read(number) is some(distance)
      and Km.of(distance) is some(km)
      and number[0].is_digit() {
    return km
  }

  fail Mistake { line, message: "\"{number}\" isn't a distance such as 12 or 12.345" }
}

// Reads the text between a mark's brackets. Its keywords may be in either case.
pub fn read_mark(label: Str, line: Int) -> Part {
  words = unicode.words(label)
  keywords = words.map(word => word.lower_ascii())
  match keywords {
    ["km", number] => :at(read_km(number, line))
    [number, "km"] if number.starts_with("+") => :further(read_km(number[1..], line))
    else => fail Mistake {
      line,
      message: "[{words.join(" ")}] isn't a mark. For plain brackets, write [[ and ]]",
    }
  }
}

pub fn Part.written(self) -> Text {
  match self {
    :words(text) => text
    :at(km) => "[km {km_text(km)}]"
    :further(km) => "[+{km_text(km)} km]"
  }
}
