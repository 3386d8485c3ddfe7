// The whole job, from one rider's notes to the other's.
import ./gaps { GapCount }
import ./marks { Part }
import ./narrate
import ./prose
import ./reading
import ./reversal
import ./route { Route }
import ./safety
import ./summary
import ./survey

// The flag goes just below its paragraph, where the rider will see it on the road.
fn flagged(parts: [Part]) -> Text {
  var quoted = Set<Text>()
  for part in parts {
    for word in part.words_to_check() { quoted.add("\"{word}\"") }
  }

  paragraph = prose.written(parts)
  if quoted.is_empty() { return paragraph }
  flag = prose.added_line("Check, not reversed: {quoted.keys().join(", ")}")
  "{paragraph}\n{flag}"
}

// Returns the route for the other direction, and the paragraphs that tell it.
fn retold(text: Str) -> (Route, List<List<Part>>) {
  claim if succeeds {
    reversal.is_reversal(reading.notes_in(prose.read(text)), result.1)
  }

  claim if succeeds { safety.is_safe(reading.notes_in(prose.read(text)), result.1) }

  // The gaps are worked out from this route, so it has to be the one that the rider is told.
  claim if succeeds { narrate.tells(result.1, result.0) }

  // Only the proof names the earlier stages, so their memory is freed before the next is built.
  back = survey.route_in(prose.read(text)).reversed()
  told = narrate.paragraphs(back)
  spec notes = reading.notes_in(prose.read(text))
  spec route = survey.route_in(prose.read(text))
  proof reversal.the_steps_add_up(notes, route, back, told)
  proof safety.a_reversal_is_safe(notes, route, told)
  (back, told)
}

pub fn reversed(text: Str, gap_count: GapCount) -> Text {
  (route, told) = retold(text)
  var paragraphs = List<Text>()
  for parts in take told { paragraphs.push(flagged(parts)) }
  paragraphs.push(summary.lines(route, gap_count).map(line => prose.added_line(line)).join("\n"))
  prose.file_text(paragraphs)
}
