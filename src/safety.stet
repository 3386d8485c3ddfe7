// What must never happen to a rider who trusts the reversed notes. These are about the ground
// that's ridden, and not about how any one mark is rewritten.
//
// `written` and `printed` are the writer's places and the rider's, without the remarks.
part proofs/safety

import ./gaps { GapCount }
import ./marks { Kind, Part }
import ./mirror
import ./outline { is_beginning, metres_at, places_in, road_from, warning_from }
import ./reading
import ./reversal
import ./route { Route }

spec fn has_water(parts: [Part]) -> Bool {
  any part in parts { part is :water(:sure, _, _) }
}

spec fn has_doubtful_water(parts: [Part]) -> Bool {
  any part in parts { part is :water(:doubtful, _, _) }
}

// No place is nearer or further than the rider expects, and no water is lost or made up.
spec fn has_same_places(written: [List<Part>], printed: [List<Part>]) -> Bool {
  last = written.size - 1
  printed.size == written.size and every i in 0..written.size {
    metres_at(printed, last - i) == metres_at(written, last) - metres_at(written, i)
      and has_water(printed[last - i]) == has_water(written[i])
      and has_doubtful_water(printed[last - i]) == has_doubtful_water(written[i])
  }
}

// The rider is never on a road that the writer wasn't on, between the same two places.
spec fn has_same_roads(written: [List<Part>], printed: [List<Part>]) -> Bool {
  last = written.size - 1
  every leg in 0..last {
    road_from(printed, last - 1 - leg) == road_from(written, leg)
  }
}

spec fn opposite_of(kind: Kind) -> Kind {
  if kind is :climb { :descent } else if kind is :descent { :climb } else { kind }
}

spec fn is_as_warned(written: [List<Part>], printed: [List<Part>], leg: Int, kind: Kind) -> Bool {
  last = written.size - 1
  told = warning_from(printed, last - 1 - leg, opposite_of(kind))
  warning = warning_from(written, leg, kind) else return told is none
  told is some(new_warning) and mirror.is_mirrored(metres_at(written, last), warning, new_warning)
}

// The rider is never on a stretch without having had its warning, or told of one that isn't there.
spec fn has_same_stretches(written: [List<Part>], printed: [List<Part>]) -> Bool {
  every leg in 0..written.size - 1 {
    every kind: Kind { is_as_warned(written, printed, leg, kind) }
  }
}

pub spec fn is_safe(notes: [List<Part>], told: [List<Part>]) -> Bool {
  (written, printed) = (places_in(notes), places_in(told))
  has_same_places(written, printed)
    and has_same_roads(written, printed)
    and has_same_stretches(written, printed)
}

// Wherever the writer went without water, or with only doubtful water, the list for the other
// direction begins with a gap that's at least as long.
pub proof fn no_dry_run_is_hidden(
  notes: [List<Part>],
  route: Route,
  count: GapCount,
  first: Size,
  last: Size,
) {
  spec written = places_in(notes)

  require reading.describes(notes, route), first < last < written.size
  require every i in first + 1..last { not has_water(written[i]) }

  spec back = route.reversed()
  claim metres_at(written, last) - metres_at(written, first)
    <= (gaps.longest(back, count).first()?.length.units else 0)

  prove every i in route.last() - last + 1..route.last() - first { not gaps.is_stop(back, i) } by {
    water_is_not_made_up(written, route, back, route.last() - i)
  }

  gaps.no_dry_run_is_longer(back, count, route.last() - last, route.last() - first)
}
