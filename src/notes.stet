// The whole job, from one rider's notes to the other's.
import ./narrate
import ./prose
import ./survey

pub fn reversed(text: Str) -> Text {
  route = survey.route_in(prose.read(text)).reversed()
  narrate.paragraphs(route).map(parts => prose.written(parts)).join("\n\n") + "\n"
}
