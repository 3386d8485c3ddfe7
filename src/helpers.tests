// What the tests share: ways to reverse some notes, and to look at a part of the answer.
import unicode
import ./gaps { GapCount }
import ./notes
import ./wrapping { Width }

fn notes_and_summary(output: Str) -> (Text, Text) {
  (above, some(rest)) =
    output.cut_last_text("\n\n%% Reversed route") else panic("there's no summary")
  (above, "%% Reversed route{rest}")
}

// The reversed notes, a paragraph at a time, without the summary.
pub fn told(text: Str, width: Width? = none) -> List<Text> {
  (above, _) = notes_and_summary(notes.reversed(text, 3, width: width))
  above.split_text("\n\n").map(paragraph => Text(paragraph))
}

pub fn summary_of(text: Str, gap_count: GapCount) -> List<Text> {
  (_, summary) = notes_and_summary(notes.reversed(text, gap_count))
  summary.lines().map(line => Text(line))
}

// The next rider has to be able to reverse them too, whatever was flagged.
pub fn expect_told(text: Str, paragraphs: [Text]) {
  output = notes.reversed(text, 1)
  expect notes_and_summary(output).0 == paragraphs.join("\n\n")
  expect notes.reversed(notes.reversed(output, 1), 1) == output
}

pub fn mistake_in(text: Str) -> Text {
  _ = notes.reversed(text, 3) catch mistake { return "{mistake.line}: {mistake.message}" }
  "none"
}

pub fn refused_at(text: Str) -> Int? {
  _ = notes.reversed(text, 3) catch mistake { return mistake.line }
  none
}

// The same however the paragraphs are wrapped.
pub fn words_by_paragraph(text: Str) -> List<Text> {
  text.split_text("\n\n").map(paragraph => unicode.words(paragraph).join(" "))
}

// A paragraph as it should be printed, if these are its words to flag.
pub fn with_flag(paragraph: Str, words: [Text]) -> Text {
  var quoted = List<Text>()
  for word in words { quoted.push_unique("\"{word}\"") }
  if quoted.is_empty() { return paragraph }
  "{paragraph}\n%% Check, not reversed: {quoted.join(", ")}"
}
