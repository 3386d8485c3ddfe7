// The whole job, from one rider's notes to the other's.
import ./added { LinesByPlace }
import ./fill_ups
import ./gaps { GapCount }
import ./late_marks
import ./marks { Km, Part }
import ./narrate
import ./prose
import ./route { Route }
import ./specs/reversal
import ./specs/safety
import ./specs/survey_spec
import ./summary
import ./survey
import ./trailing_words
import ./wrapping { Width }

// Returns the route for the other direction, and the paragraphs that tell it.
fn retold(text: Str) -> (Route, List<List<Part>>) {
  claim if succeeds {
    reversal.is_reversal(survey_spec.notes_in(prose.read(text)), result.1)
  }

  claim if succeeds {
    safety.is_safe(survey_spec.notes_in(prose.read(text)), result.1)
  }

  // The gaps and the late marks are worked out from this route, so it has to be the one that the
  // rider is told.
  claim if succeeds { narrate.tells(result.1, result.0) }
  claim if succeeds { result.0.start_km() == 0 }

  // Only the proof names the earlier stages, so their memory is freed before the next is built.
  back = survey.route_in(prose.read(text)).reversed()
  told = narrate.paragraphs(back)
  spec notes = survey_spec.notes_in(prose.read(text))
  spec route = survey.route_in(prose.read(text))
  proof reversal.the_steps_add_up(notes, route, back, told)
  proof safety.a_reversal_is_safe(notes, route, told)
  (back, told)
}

fn flag_for(parts: [Part]) -> added.Line? {
  var words = Set<Text>()
  for part in parts { words.extend(part.words_to_check()) }
  if words.is_empty() { none } else { :flag(words) }
}

// `carry` is how far the rider goes on their usual bottles, if they've said.
pub fn reversed(text: Str, gap_count: GapCount, carry: Km? = none, width: Width? = none) -> Text {
  (route, told) = retold(text)

  // A paragraph's flag goes just below it, where the rider will see it on the road. If it's a
  // place, its lines from each of these follow, in this order.
  sources: List<LinesByPlace> = [
    trailing_words.by_place(route),
    late_marks.by_place(route, told),
    if carry is some(km) { fill_ups.by_place(route, km) } else { Map() },
  ]

  place_indexes = narrate.place_indexes(told)
  var paragraphs = List<Text>()
  for at, parts in take told {
    var paragraph = if width is some(most) {
      wrapping.wrapped(parts, most)
    } else {
      prose.written(parts)
    }

    if flag_for(parts) is some(flag) { paragraph.add("\n{flag.written()}") }
    if place_indexes[at] is some(place) {
      for source in sources {
        lines = source.get(place) else continue
        for line in lines { paragraph.add("\n{line.written()}") }
      }
    }

    paragraphs.push(paragraph)
  }

  paragraphs.push(summary.lines(route, gap_count, carry).map(line => line.written()).join("\n"))
  prose.file_text(paragraphs)
}
