// A from-to mark stays with its paragraph, which may now come after the ground that it names. So
// the rider is pointed to it from the last place before that ground.
part proofs/late_marks

import ./added { LateMark, LinesByPlace }
import ./marks { End, Km, Part, Phrase }
import ./narrate
import ./route { Route }
import ./specs/late_marks_spec
import ./specs/outline { metres_at, places_in }

fn km_of(end: End, route: Route) -> Km? {
  match end {
    :named(_) => none
    :at(km) => km
    :start => route.start_km()
    :finish => route.finish_km()
  }
}

fn lowest_km(origin: End, goal: End, route: Route) -> Km? {
  (one, other) = (km_of(origin, route), km_of(goal, route))
  if one is some(a) and other is some(b) { min(a, b) } else { one else other }
}

// The lowest distance that each from-to mark names, in the order that they're printed.
fn lowest_distances(parts: [Part], route: Route) -> List<Km> {
  parts
    .flat_map(part => part.from_to_marks())
    .filter_map(((origin, goal)) => lowest_km(origin, goal, route))
}

// Returns them in the order that they're printed. `told` is the paragraphs that tell this route.
fn late_marks_in(route: Route, told: [List<Part>]) -> Set<LateMark> {
  proved require narrate.tells(told, route) and route.start_km() == 0
  claim are_late_among(told, told.size, result)

  proof distances_are_told(route, told)
  var late = Set<LateMark>()
  var reached = route.start_km()  // so nothing at the top is late
  for at, parts in told {
    invariant reached.units == late_marks_spec.metres_reached(told, at)
    invariant are_late_among(told, at, late)

    proof outline.next_paragraph(told, at)
    distance = parts.first_where(part => part is :at(_))
    if distance is some(:at(km)) { reached = km }
    spec before = late
    lowest = lowest_distances(parts, route)
    proof lowest_are_all_found(route, places_in(told), parts)
    for i, from in lowest {
      // All that has been added for this paragraph is its late marks so far.
      invariant every mark: LateMark {
        late.has(mark)
          == (before.has(mark)
            or (lowest[..i].has(mark.from)
              and mark.from < reached
              and mark.words_at == reached
              and mark.is_below == (distance is none)))
      }

      if from < reached {
        late.add(LateMark { from, words_at: reached, is_below: distance is none })
      }
    }
  }

  late
}

// A place's lines are in the order of their marks.
pub fn by_place(route: Route, told: [List<Part>]) -> LinesByPlace {
  proved require narrate.tells(told, route) and route.start_km() == 0
  claim late_marks_spec.points_out(told, result)
  claim late_marks_spec.are_listed_once(result)
  claim late_marks_spec.is_all_in_time(told, result)

  proof distances_are_told(route, told)
  late = late_marks_in(route, told)
  var found: LinesByPlace = Map()
  for mark in late {
    invariant late_marks_spec.are_listed_once(found)
    invariant every place: Size {
      every other: LateMark {
        late_marks_spec.is_under(found, place, other)
          == (late.has(other)
            and not _rest.has(other)
            and late_marks_spec.is_last_place_by(places_in(told), place, other.from.units))
      }
    }

    found.get_or_insert(last_place_by(route, mark.from), []).push(:late_mark(mark))
  }

  proof all_is_in_time(route, told, found)
  found
}

fn last_place_by(route: Route, km: Km) -> Size {
  proved require route.start_km() <= km
  claim result < route.places.size
  claim every i, place in route.places { (place.km <= km) == (i <= result) }

  route.places.partition_point(place => place.km <= km) - 1
}
