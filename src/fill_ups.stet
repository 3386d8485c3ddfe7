// A gap that's longer than the rider's bottles last is announced at the place where it begins.
import ./added { LinesByPlace }
import ./gaps { Gap, is_gap_of }
import ./marks { Kind, Km }
import ./route { Route, Stretch, distances_never_go_down }
import ./specs/fill_ups_spec { announces, is_doubtful_within, metres_of }

// How much of a gap is of one kind, in all.
data Cover { kind: Kind, length: Km }

fn overlap(route: Route, stretch: Stretch, gap: Gap) -> Km {
  route.places[min(stretch.last, gap.last)].km - route.places[max(stretch.first, gap.first)].km
}

spec fn are_totals(route: Route, stretches: [Stretch], gap: Gap, totals: Map<Kind, Km>) -> Bool {
  every kind: Kind {
    metres = metres_of(route, stretches, kind, gap.first, gap.last)
    if totals.get(kind) is some(total) { total > 0 and total.units == metres } else { metres == 0 }
  }
}

// Returns the totals for each of these gaps. A stretch visits only the gaps that it touches, since
// a long route can have very many of both.
fn totals_by_gap(route: Route, long_gaps: [Gap]) -> List<Map<Kind, Km>> {
  proved require gaps.are_in_riding_order(long_gaps)
  proved require every gap in long_gaps { is_gap_of(route, gap) }
  claim result.size == long_gaps.size
  claim every i, gap in long_gaps { are_totals(route, route.stretches, gap, result[i]) }

  proof distances_never_go_down(route)
  var totals = List.filled(long_gaps.size, Map<Kind, Km>())
  for at, stretch in route.stretches {
    invariant totals.size == long_gaps.size
    invariant every i, gap in long_gaps { are_totals(route, route.stretches[..at], gap, totals[i]) }

    from = long_gaps.partition_point(gap => gap.last <= stretch.first)
    to = long_gaps.partition_point(gap => gap.first < stretch.last)
    for i in from..to {
      invariant totals.size == long_gaps.size
      invariant every j, gap in long_gaps {
        are_totals(route, route.stretches[..if j < i { at + 1 } else { at }], gap, totals[j])
      }

      length = overlap(route, stretch, long_gaps[i])
      if length > 0 { totals[i].get_or_insert(stretch.kind, 0) += length }
    }
  }

  totals
}

// The longest comes first, and equal ones go by name.
fn ranked(totals: Map<Kind, Km>) -> List<Cover> {
  claim every cover in result { totals.get(cover.kind) == cover.length }
  claim every kind, _ in totals {
    any cover in result { cover.kind == kind }
  }

  claim every j, later in result {
    every i in 0..j {
      fill_ups_spec.ranks_above(result[i].kind, result[i].length, later.kind, later.length)
    }
  }

  var covers = totals.map((kind, length) => Cover { kind, length })
  covers.sort_by(cover => (-cover.length.units, cover.kind.written()))
  covers
}

// Returns each distance strictly within the gap that has a doubtful place, once, in riding order.
fn doubtful_within(route: Route, gap: Gap) -> List<Km> {
  proved require is_gap_of(route, gap)
  claim every km in result {
    any i, place in route.places { place.km == km and is_doubtful_within(route, gap, i) }
  }

  claim every i, place in route.places {
    if is_doubtful_within(route, gap, i) { result.has(place.km) }
  }

  claim every j in 0..result.size {
    every i in 0..j { result[i] < result[j] }
  }

  proof distances_never_go_down(route)
  var found = List<Km>(), passed = route.places[gap.first].km
  for at in gap.first + 1..gap.last {
    invariant passed == (found.last() else route.places[gap.first].km)
    invariant route.places[gap.first].km <= passed <= route.places[at - 1].km

    invariant every i in 0..at {
      if is_doubtful_within(route, gap, i) { found.has(route.places[i].km) }
    }

    place = route.places[at]
    if place.is_doubtful() and passed < place.km < route.places[gap.last].km {
      found.push(place.km)
      passed = place.km
    }
  }

  found
}

fn lines_for(route: Route, gap: Gap, totals: Map<Kind, Km>) -> List<added.Line> {
  proved require is_gap_of(route, gap) and are_totals(route, route.stretches, gap, totals)
  claim announces(route, gap, result)

  (from, to) = (route.places[gap.first], route.places[gap.last])
  end = added.GapEnd { km: to.km, has_water: to.has_water() }
  [added.Line.fill_up(from.has_water(), gap.length, end)]
    + ranked(totals).map(cover => added.Line.cover(cover.length, cover.kind))
    + doubtful_within(route, gap).map(km => added.Line.maybe_water(km))
}

// Returns the lines for each place where such a gap begins.
pub fn by_place(route: Route, carry: Km) -> LinesByPlace {
  claim every gap: Gap {
    if is_gap_of(route, gap) and gap.length > carry {
      result.get(gap.first) is some(lines) and announces(route, gap, lines)
    }
  }

  claim every place, _ in result {
    any gap: Gap {
      is_gap_of(route, gap) and gap.length > carry and gap.first == place
    }
  }

  long_gaps = gaps.longer_than(route, carry)
  totals = totals_by_gap(route, long_gaps)
  var found: LinesByPlace = Map()
  for at, gap in long_gaps {
    invariant every done in long_gaps[..at] {
      found.get(done.first) is some(lines) and announces(route, done, lines)
    }

    found[gap.first] = lines_for(route, gap, totals[at])
  }

  found
}
