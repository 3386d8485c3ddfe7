// Time runs the same way for both riders, so a from-to mark that's a season mustn't be reversed.
import unicode
import ./marks { End, Mistake, Part }

const months = """
  january february march april may june july august september october november december
  jan feb mar apr jun jul aug sep sept oct nov dec
  """
const month_words: Set<Text> = Set.of(months.words().map(word => Text(word)))

// Anything but a letter ends a word, as in "mid-May".
fn has_month(end: End) -> Bool {
  :named(name) = end else return false
  words = unicode.split_where(name, c => not unicode.is_letter(c))
  words.any(word => month_words.has(word.lower_ascii()))
}

// Fails if the mark, which begins on this line, is a season.
pub fn check(mark: Part, line: Int) {
  if mark is :phrase(:from_to(origin, goal)) and has_month(origin) and has_month(goal) {
    fail Mistake {
      line,
      message: "{mark.written()} looks like a season, and its ends would swap. "
        + "Leave out the brackets",
    }
  }
}
