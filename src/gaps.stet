// The gaps between water stops. The start and the finish end a gap too, with or without water.
import ./marks { Km }
import ./route { Route, distances_never_go_down }

pub type GapCount = Int where it >= 1

// It runs between the places that have these indexes.
pub data Gap { first: Size, last: Size, length: Km }

// This is worded apart from `Place.has_water`, so that a slip there can't hide a gap.
pub spec fn is_stop(route: Route, place: Int) -> Bool {
  0 <= place < route.places.size
    and any item in route.places[place].items { item is :water(:sure, _, _) }
}

spec fn is_dry_between(route: Route, first: Int, last: Int) -> Bool {
  0 <= first < last <= route.last() and every i in first + 1..last { not is_stop(route, i) }
}

pub spec fn is_gap_of(route: Route, gap: Gap) -> Bool {
  is_dry_between(route, gap.first, gap.last)
    and gap.length == route.places[gap.last].km - route.places[gap.first].km
    and (gap.first == 0 or is_stop(route, gap.first))
    and (gap.last == route.last() or is_stop(route, gap.last))
}

spec fn is_listed_before(gap: Gap, other: Gap) -> Bool {
  gap.length > other.length or (gap.length == other.length and gap.last <= other.first)
}

pub spec fn are_in_riding_order(gaps: [Gap]) -> Bool {
  every j in 0..gaps.size {
    every i in 0..j { gaps[i].last <= gaps[j].first }
  }
}

fn all_gaps(route: Route) -> List<Gap> {
  claim are_in_riding_order(result)
  claim every gap in result { is_gap_of(route, gap) }
  claim every leg in 0..route.last() {
    any gap in result { gap.first <= leg < gap.last }
  }

  var found = List<Gap>(), first = 0
  for last in 1..route.places.size {
    invariant 0 <= first < last
    invariant first == 0 or first == route.last() or is_stop(route, first)
    invariant if last == route.places.size { first == route.last() }
    invariant every i in first + 1..last { not is_stop(route, i) }

    // The gaps so far are real ones, and they cover every leg up to the latest stop.
    invariant every gap in found { is_gap_of(route, gap) }
    invariant are_in_riding_order(found) and every gap in found { gap.last <= first }
    invariant every leg in 0..first {
      any gap in found { gap.first <= leg < gap.last }
    }

    if route.places[last].has_water() or last == route.last() {
      found.push(Gap { first, last, length: route.places[last].km - route.places[first].km })
      first = last
    }
  }

  found
}

// The longest comes first, and equal ones are in the order that they're ridden.
pub fn longest(route: Route, count: GapCount) -> List<Gap> {
  claim result.size <= count
  claim every gap in result { is_gap_of(route, gap) and gap.length > 0 }
  claim every j in 0..result.size {
    every i in 0..j { is_listed_before(result[i], result[j]) }
  }

  // A gap is left out only if the list is full, and it would come after all that are in it.
  claim every gap: Gap {
    if is_gap_of(route, gap) and gap.length > 0 and not result.has(gap) {
      result.size == count and every listed in result { is_listed_before(listed, gap) }
    }
  }

  var gaps = all_gaps(route).filter(gap => gap.length > 0)
  gaps.sort_by(gap => -gap.length.units)
  gaps.truncate(count)
  gaps
}

pub fn longer_than(route: Route, carry: Km) -> List<Gap> {
  claim are_in_riding_order(result)
  claim every gap: Gap {
    result.has(gap) == (is_gap_of(route, gap) and gap.length > carry)
  }

  all_gaps(route).filter(gap => gap.length > carry)
}

// A rider who carries enough for the first gap in the list never runs dry, wherever they set out.
pub proof fn no_dry_run_is_longer(route: Route, count: GapCount, first: Size, last: Size) {
  require is_dry_between(route, first, last)

  claim route.places[last].km - route.places[first].km
    <= (longest(route, count).first()?.length else 0)

  // The run lies within the gap that has its first leg.
  if all_gaps(route).first_where(gap => gap.first <= first < gap.last) is some(gap) {
    prove is_gap_of(route, gap) and last <= gap.last
    distances_never_go_down(route)
    prove route.places[last].km - route.places[first].km <= gap.length
    prove gap.length <= (longest(route, count).first()?.length else 0)
  }
}

pub proof fn a_dry_run_begins_a_gap(route: Route, first: Size, last: Size) {
  require is_dry_between(route, first, last), first == 0 or is_stop(route, first)
  decreases route.last() - last

  claim any gap: Gap {
    is_gap_of(route, gap)
      and gap.first == first
      and gap.length >= route.places[last].km - route.places[first].km
  }

  if last == route.last() or is_stop(route, last) {
    prove is_gap_of(route, Gap {
      first,
      last,
      length: route.places[last].km - route.places[first].km,
    })
  } else {
    a_dry_run_begins_a_gap(route, first, last + 1)
  }
}
