// The whole job, from one rider's notes to the other's.
import ./added
import ./fill_ups
import ./gaps { GapCount }
import ./late_marks
import ./marks { Km, Part }
import ./narrate
import ./prose
import ./route { Route }
import ./specs/reversal
import ./specs/safety
import ./specs/survey_spec
import ./summary
import ./survey
import ./trailing_words
import ./wrapping { Width }

// The flag goes just below its paragraph, where the rider will see it on the road.
fn flagged(parts: [Part], width: Width?) -> Text {
  var words = Set<Text>()
  for part in parts { words.extend(part.words_to_check()) }
  paragraph = if width is some(most) { wrapping.wrapped(parts, most) } else { prose.written(parts) }
  if words.is_empty() { paragraph } else { "{paragraph}\n{added.Line.flag(words).written()}" }
}

// Returns the route for the other direction, and the paragraphs that tell it.
fn retold(text: Str) -> (Route, List<List<Part>>) {
  claim if succeeds {
    reversal.is_reversal(survey_spec.notes_in(prose.read(text)), result.1)
  }

  claim if succeeds {
    safety.is_safe(survey_spec.notes_in(prose.read(text)), result.1)
  }

  // The gaps and the late marks are worked out from this route, so it has to be the one that the
  // rider is told.
  claim if succeeds { narrate.tells(result.1, result.0) }
  claim if succeeds { result.0.start_km() == 0 }

  // Only the proof names the earlier stages, so their memory is freed before the next is built.
  back = survey.route_in(prose.read(text)).reversed()
  told = narrate.paragraphs(back)
  spec notes = survey_spec.notes_in(prose.read(text))
  spec route = survey.route_in(prose.read(text))
  proof reversal.the_steps_add_up(notes, route, back, told)
  proof safety.a_reversal_is_safe(notes, route, told)
  (back, told)
}

// `carry` is how far the rider goes on their usual bottles, if they've said.
pub fn reversed(text: Str, gap_count: GapCount, carry: Km? = none, width: Width? = none) -> Text {
  (route, told) = retold(text)
  trailing_words_at = trailing_words.by_place(route)
  late_marks_at = late_marks.by_place(route, told)
  fill_ups_at = if carry is some(km) { fill_ups.by_place(route, km) } else { Map() }
  var paragraphs = List<Text>(), place = 0
  for parts in take told {
    var paragraph = flagged(parts, width)
    if parts.any(part => part is :at(_)) {
      for line in trailing_words_at[place] { paragraph.add("\n{line.written()}") }
      if late_marks_at.get(place) is some(late) {
        for mark in late { paragraph.add("\n{added.Line.late_mark(mark).written()}") }
      }

      if fill_ups_at.get(place) is some(lines) {
        for line in lines { paragraph.add("\n{line.written()}") }
      }

      place += 1
    }

    paragraphs.push(paragraph)
  }

  paragraphs.push(summary.lines(route, gap_count, carry).map(line => line.written()).join("\n"))
  prose.file_text(paragraphs)
}
