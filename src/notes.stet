// The whole job, from one rider's notes to the other's.
import ./directions
import ./gaps { GapCount }
import ./marks { Part }
import ./narrate
import ./prose
import ./summary
import ./survey

// The flag goes just below its paragraph, where the rider will see it on the road.
fn flagged(parts: [Part]) -> Text {
  var quoted = Set<Text>()
  for part in parts {
    for word in directions.words_in(part.free_text()) { quoted.add("\"{word}\"") }
  }

  paragraph = prose.written(parts)
  if quoted.is_empty() { return paragraph }
  flag = prose.added_line("Check, not reversed: {quoted.keys().join(", ")}")
  "{paragraph}\n{flag}"
}

pub fn reversed(text: Str, gap_count: GapCount) -> Text {
  route = survey.route_in(prose.read(text)).reversed()
  var paragraphs = narrate.paragraphs(route).map(parts => flagged(parts))
  paragraphs.push(summary.lines(route, gap_count).map(line => prose.added_line(line)).join("\n"))
  prose.file_text(paragraphs)
}
