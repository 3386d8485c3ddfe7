// Specifies src/fill_ups.stet: what the lines that announce a gap must say. This is worded apart
// from the code, so keep it from calling the code's helpers, such as `Place.is_doubtful`.
import ../added { Line }
import ../gaps { Gap, is_stop }
import ../marks { Kind, Km }
import ../route { Route, Stretch }

spec fn metres_at(route: Route, place: Int) -> Int { route.places.get(place)?.km.units else 0 }

// How much of a stretch lies between the places that have these indexes.
pub spec fn metres_within(route: Route, stretch: Stretch, first: Int, last: Int) -> Int {
  from = max(metres_at(route, stretch.first), metres_at(route, first))
  to = min(metres_at(route, stretch.last), metres_at(route, last))
  max(to - from, 0)
}

pub spec fn metres_of(
  route: Route,
  stretches: [Stretch],
  kind: Kind,
  first: Int,
  last: Int,
) -> Int {
  stretches.sum(stretch => if stretch.kind == kind {
    metres_within(route, stretch, first, last)
  } else {
    0
  })
}

// Whether the place is doubtful, and its distance lies strictly between those of the gap's ends.
pub spec fn is_doubtful_within(route: Route, gap: Gap, place: Int) -> Bool {
  0 <= place < route.places.size
    and (any item in route.places[place].items { item is :water(:doubtful, _, _) })
    and not is_stop(route, place)
    and metres_at(route, gap.first) < metres_at(route, place) < metres_at(route, gap.last)
}

spec fn is_true_of(route: Route, gap: Gap, line: Line) -> Bool {
  match line {
    :fill_up(is_at_water, length, to) => is_at_water == is_stop(route, gap.first)
      and length.units == metres_at(route, gap.last) - metres_at(route, gap.first)
      and to.km.units == metres_at(route, gap.last)
      and to.has_water == is_stop(route, gap.last)
    :cover(length, kind) =>
      length > 0 and length.units == metres_of(route, route.stretches, kind, gap.first, gap.last)
    :maybe_water(km) => any i, place in route.places {
      place.km == km and is_doubtful_within(route, gap, i)
    }
    else => false
  }
}

pub spec fn ranks_above(kind: Kind, length: Km, other: Kind, other_length: Km) -> Bool {
  kind != other
    and (length > other_length or (length == other_length and kind.written() <= other.written()))
}

// No line comes before its like, so none is there twice.
spec fn comes_before(line: Line, later: Line) -> Bool {
  match later {
    :cover(length, kind) => line is :fill_up(_, _, _)
      or (line is :cover(its_length, its_kind) and ranks_above(its_kind, its_length, kind, length))
    :maybe_water(km) => if line is :maybe_water(nearer) { nearer < km }
    else => false
  }
}

// Each line is true, none is missing, and they're in order.
pub spec fn announces(route: Route, gap: Gap, lines: [Line]) -> Bool {
  lines.first() is some(:fill_up(_, _, _))
    and (every line in lines { is_true_of(route, gap, line) })
    and (every kind: Kind {
      if metres_of(route, route.stretches, kind, gap.first, gap.last) > 0 {
        any line in lines { line is :cover(_, its) and its == kind }
      }
    })
    and (every i, place in route.places {
      if is_doubtful_within(route, gap, i) { lines.has(:maybe_water(place.km)) }
    })
    and every j in 0..lines.size {
      every i in 0..j { comes_before(lines[i], lines[j]) }
    }
}
