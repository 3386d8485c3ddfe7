// A gap that's longer than the rider's bottles last is announced at the place where it begins.
import ./added
import ./gaps { Gap }
import ./marks { Kind, Km }
import ./route { Route, Stretch }

// How much of a gap is of one kind, in all.
data Cover { kind: Kind, length: Km }

fn overlap(route: Route, stretch: Stretch, gap: Gap) -> Km {
  route.places[min(stretch.last, gap.last)].km - route.places[max(stretch.first, gap.first)].km
}

// Returns the totals for each of these gaps, which are in riding order. A stretch visits only the
// gaps that it touches, since a long route can have very many of both.
fn totals_by_gap(route: Route, long_gaps: [Gap]) -> List<Map<Kind, Km>> {
  var totals = List.filled(long_gaps.size, Map<Kind, Km>())
  for stretch in route.stretches {
    from = long_gaps.partition_point(gap => gap.last <= stretch.first)
    to = long_gaps.partition_point(gap => gap.first < stretch.last)
    for i in from..to {
      length = overlap(route, stretch, long_gaps[i])
      if length > 0 { totals[i].get_or_insert(stretch.kind, 0) += length }
    }
  }

  totals
}

// The longest comes first, and equal ones go by name.
fn ranked(totals: Map<Kind, Km>) -> List<Cover> {
  var covers = totals.map((kind, length) => Cover { kind, length })
  covers.sort_by(cover => (-cover.length.units, cover.kind.written()))
  covers
}

// Returns each distance strictly within the gap that has a doubtful place, once, in riding order.
fn doubtful_within(route: Route, gap: Gap) -> List<Km> {
  var found = List<Km>(), passed = route.places[gap.first].km
  for i in gap.first + 1..gap.last {
    place = route.places[i]
    if place.is_doubtful() and passed < place.km < route.places[gap.last].km {
      found.push(place.km)
      passed = place.km
    }
  }

  found
}

// Returns the lines for each place where such a gap begins, by the place's index.
pub fn by_place(route: Route, carry: Km) -> Map<Size, List<added.Line>> {
  long_gaps = gaps.longer_than(route, carry)
  totals = totals_by_gap(route, long_gaps)
  var found = Map<Size, List<added.Line>>()
  for i, gap in long_gaps {
    (from, to) = (route.places[gap.first], route.places[gap.last])
    end = added.GapEnd { km: to.km, has_water: to.has_water() }
    var lines: List<added.Line> = [:fill_up(from.has_water(), gap.length, end)]
    for cover in ranked(totals[i]) { lines.push(:cover(cover.length, cover.kind)) }
    for km in doubtful_within(route, gap) { lines.push(:maybe_water(km)) }
    found[gap.first] = lines
  }

  found
}
