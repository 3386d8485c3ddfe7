// A from-to mark stays with its paragraph, which may now come after the ground that it names. So
// the rider is pointed to it from the last place before that ground.
import ./added { LateMark }
import ./marks { End, Km, Part }
import ./route { Route }

fn km_of(end: End, route: Route) -> Km? {
  match end {
    :named(_) => none
    :at(km) => km
    :start => route.start_km()
    :finish => route.finish_km()
  }
}

// The lowest distance that each from-to mark names, in the order that they're printed.
fn lowest_distances(parts: [Part], route: Route) -> List<Km> {
  parts
    .flat_map(part => part.journeys())
    .filter_map(((origin, goal)) => [origin, goal].filter_map(end => km_of(end, route)).min())
}

// `told` is the paragraphs that tell this route. Returns what to point to from each place that has
// anything, by the place's index.
pub fn by_place(route: Route, told: [List<Part>]) -> Map<Size, Set<LateMark>> {
  var found = Map<Size, Set<LateMark>>()
  var reached = route.start_km()  // so nothing at the top is late
  for parts in told {
    var is_below = true
    for part in parts {
      :at(km) = part else continue
      reached = km
      is_below = false
    }

    for from in lowest_distances(parts, route) {
      if from >= reached { continue }
      place = route.places.partition_point(place => place.km <= from) - 1
      found.get_or_insert(place, Set()).add(LateMark { from, words_at: reached, is_below })
    }
  }

  found
}
