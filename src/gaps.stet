// The gaps between water stops. The start and the finish end a gap too, with or without water.
import ./marks { Km }
import ./route { Route }

pub type GapCount = Int where it >= 1

// It runs between the places that have these indexes.
pub data Gap { first: Size, last: Size, length: Km }

spec fn is_dry_between(route: Route, first: Int, last: Int) -> Bool {
  0 <= first < last <= route.last()
    and every i in first + 1..last { not route.places[i].has_water() }
}

spec fn is_gap_of(route: Route, gap: Gap) -> Bool {
  is_dry_between(route, gap.first, gap.last)
    and gap.length == route.places[gap.last].km - route.places[gap.first].km
    and (gap.first == 0 or route.places[gap.first].has_water())
    and (gap.last == route.last() or route.places[gap.last].has_water())
}

// In the order that they're ridden.
fn all_gaps(route: Route) -> List<Gap> {
  claim every gap in result { is_gap_of(route, gap) }
  claim every leg in 0..route.last() {
    any gap in result { gap.first <= leg < gap.last }
  }

  var found = List<Gap>(), first = 0
  for last in 1..route.places.size {
    invariant 0 <= first < last
    invariant first == 0 or first == route.last() or route.places[first].has_water()
    invariant if last == route.places.size { first == route.last() }
    invariant every i in first + 1..last { not route.places[i].has_water() }

    // The gaps so far are real ones, and they cover every leg up to the latest stop.
    invariant every gap in found { is_gap_of(route, gap) }
    invariant every leg in 0..first {
      any gap in found { gap.first <= leg < gap.last }
    }

    if route.places[last].has_water() or last == route.last() {
      found.push(Gap { first, last, length: route.places[last].km - route.places[first].km })
      first = last
    }
  }

  found
}

// The longest comes first, and equal ones are in the order that they're ridden.
pub fn longest(route: Route, count: GapCount) -> List<Gap> {
  claim result.size <= count
  claim every gap in result { is_gap_of(route, gap) and gap.length > 0 }
  claim every i in 1..result.size { result[i - 1].length >= result[i].length }

  // A leg is left out only if the list is full, and none in it is shorter than that leg's gap.
  claim every leg in 0..route.last() {
    any gap in all_gaps(route) {
      is_gap_of(route, gap)
        and gap.first <= leg < gap.last
        and (gap.length == 0
          or result.has(gap)
          or (result.size == count and every listed in result { listed.length >= gap.length }))
    }
  }

  var gaps = all_gaps(route).filter(gap => gap.length > 0)
  gaps.sort_by(gap => -gap.length.units)
  gaps.truncate(count)
  gaps
}
