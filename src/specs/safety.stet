// Specifies `retold` in src/notes.stet: what must never happen to a rider who trusts the reversed
// notes. These are about the ground that's ridden, and not about how any one mark is rewritten.
//
// `written` and `printed` are the writer's places and the rider's, without the remarks.
part proofs/safety

import ../fill_ups
import ../gaps { GapCount }
import ../marks { End, Kind, Km, Part, Phrase }
import ../route { Route, distances_never_go_down }
import ./fill_ups_spec
import ./mirror
import ./outline { is_beginning, metres_at, metres_to, places_in, road_from, warning_from }
import ./reversal
import ./survey_spec

spec fn has_water(parts: [Part]) -> Bool {
  any part in parts { part is :water(:sure, _, _) }
}

spec fn has_doubtful_water(parts: [Part]) -> Bool {
  any part in parts { part is :water(:doubtful, _, _) }
}

// No place is nearer or further than the rider expects, and no water is lost or made up.
spec fn has_same_places(written: [List<Part>], printed: [List<Part>]) -> Bool {
  last = written.size - 1
  printed.size == written.size and every i in 0..written.size {
    metres_at(printed, last - i) == metres_at(written, last) - metres_at(written, i)
      and has_water(printed[last - i]) == has_water(written[i])
      and has_doubtful_water(printed[last - i]) == has_doubtful_water(written[i])
  }
}

// The rider is never on a road that the writer wasn't on, between the same two places.
spec fn has_same_roads(written: [List<Part>], printed: [List<Part>]) -> Bool {
  last = written.size - 1
  every leg in 0..last {
    road_from(printed, last - 1 - leg) == road_from(written, leg)
  }
}

spec fn opposite_of(kind: Kind) -> Kind {
  if kind is :climb { :descent } else if kind is :descent { :climb } else { kind }
}

spec fn is_as_warned(written: [List<Part>], printed: [List<Part>], leg: Int, kind: Kind) -> Bool {
  last = written.size - 1
  told = warning_from(printed, last - 1 - leg, opposite_of(kind))
  warning = warning_from(written, leg, kind) else return told is none
  told is some(new_warning) and mirror.is_mirrored(metres_at(written, last), warning, new_warning)
}

// The rider is never on a stretch without having had its warning, or told of one that isn't there.
spec fn has_same_stretches(written: [List<Part>], printed: [List<Part>]) -> Bool {
  every leg in 0..written.size - 1 {
    every kind: Kind { is_as_warned(written, printed, leg, kind) }
  }
}

// The rider is never told that the same ground is both uphill and downhill.
spec fn has_one_slope(printed: [List<Part>], leg: Int) -> Bool {
  metres_at(printed, leg) == metres_at(printed, leg + 1)
    or warning_from(printed, leg, :climb) is none
    or warning_from(printed, leg, :descent) is none
}

pub spec fn is_safe(notes: [List<Part>], told: [List<Part>]) -> Bool {
  (written, printed) = (places_in(notes), places_in(told))
  has_same_places(written, printed)
    and has_same_roads(written, printed)
    and has_same_stretches(written, printed)
    and every leg in 0..printed.size - 1 { has_one_slope(printed, leg) }
}

spec fn is_same_spot(written: [List<Part>], printed: [List<Part>], end: End, told: End) -> Bool {
  metres = metres_to(written, end) else return told == end
  metres_to(printed, told) is some(ridden)
    and metres + ridden == metres_at(written, written.size - 1)
}

// A from-to mark never moves to other ground, whether its ends are distances, the start or the
// finish.
pub proof fn no_from_to_mark_is_moved(
  notes: [List<Part>],
  told: [List<Part>],
  mark: Phrase,
  retold: Phrase,
) {
  spec written = places_in(notes)
  spec printed = places_in(told)

  require is_safe(notes, told), written.size > 0
  require mirror.is_mirrored_phrase(metres_at(written, written.size - 1), mark, retold)

  claim if mark is :from_to(origin, goal) {
    retold is :from_to(from, to)
      and is_same_spot(written, printed, goal, from)
      and is_same_spot(written, printed, origin, to)
  }
}

// Wherever the writer went without water, or with only doubtful water, the list for the other
// direction begins with a gap that's at least as long.
pub proof fn no_dry_run_is_hidden(
  notes: [List<Part>],
  route: Route,
  count: GapCount,
  first: Size,
  last: Size,
) {
  spec written = places_in(notes)

  require survey_spec.describes(notes, route), first < last < written.size
  require every i in first + 1..last { not has_water(written[i]) }

  spec back = route.reversed()
  claim metres_at(written, last) - metres_at(written, first)
    <= (gaps.longest(back, count).first()?.length.units else 0)

  prove every i in route.last() - last + 1..route.last() - first { not gaps.is_stop(back, i) } by {
    stops_are_the_same(written, route, back, route.last() - i)
  }

  gaps.no_dry_run_is_longer(back, count, route.last() - last, route.last() - first)
}

// Wherever the writer went further than `carry` without sure water, the rider is told of at least
// that far. They're told at the last place to fill up, which is where the writer next found water,
// or else finished.
pub proof fn no_dry_run_is_unannounced(
  notes: [List<Part>],
  route: Route,
  carry: Km,
  first: Size,
  last: Size,
) {
  spec written = places_in(notes)
  spec metres = metres_at(written, last) - metres_at(written, first)

  require survey_spec.describes(notes, route), first < last < written.size, metres > carry.units
  require every i in first + 1..last { not has_water(written[i]) }
  require has_water(written[last]) or last == route.last()

  spec back = route.reversed()
  claim fill_ups.by_place(back, carry).get(route.last() - last) is some(lines)
    and lines.first() is some(:fill_up(_, length, _))
    and length.units >= metres

  prove every i in 0..written.size {
    gaps.is_stop(back, i) == has_water(written[route.last() - i])
  } by {
    stops_are_the_same(written, route, back, route.last() - i)
  }

  gaps.a_dry_run_begins_a_gap(back, route.last() - last, route.last() - first)
}

// How far the writer rode on a kind of stretch between two places, a leg at a time.
spec fn metres_ridden_on(written: [List<Part>], kind: Kind, first: Int, last: Int) -> Int {
  decreases last - first

  if last <= first { return 0 }
  leg = metres_at(written, last) - metres_at(written, last - 1)
  is_on_it = warning_from(written, last - 1, kind) is not none
  metres_ridden_on(written, kind, first, last - 1) + if is_on_it { leg } else { 0 }
}

// The total that's announced for a kind is the ground that the writer rode on its opposite, so none
// is missed or counted twice.
pub proof fn totals_are_the_ground_ridden(
  notes: [List<Part>],
  route: Route,
  kind: Kind,
  first: Size,
  last: Size,
) {
  spec written = places_in(notes)

  require survey_spec.describes(notes, route), first <= last < written.size

  spec back = route.reversed()
  claim metres_ridden_on(written, kind, first, last) == fill_ups_spec.metres_of(
    back,
    back.stretches,
    opposite_of(kind),
    route.last() - last,
    route.last() - first,
  )

  legs_add_up(written, route, kind, first, last)
  totals_are_mirrored(route, back, kind, first, last, route.stretches.size)
}
