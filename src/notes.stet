// The whole job, from one rider's notes to the other's.
import ./narrate
import ./prose
import ./summary
import ./survey

pub fn reversed(text: Str, gap_count: Size) -> Text {
  route = survey.route_in(prose.read(text)).reversed()
  var paragraphs = narrate.paragraphs(route).map(parts => prose.written(parts))
  paragraphs.push(summary.lines(route, gap_count).map(line => prose.added_line(line)).join("\n"))
  paragraphs.join("\n\n") + "\n"
}
