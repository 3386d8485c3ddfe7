// Why what's worked out from the route is true of the paragraphs that tell it.
part of late_marks

spec fn has_distances(route: Route, printed: [List<Part>]) -> Bool {
  printed.size == route.places.size
    and every i, place in route.places { metres_at(printed, i) == place.km.units }
}

// These are just the late marks among the first `count` paragraphs.
spec fn are_late_among(told: [List<Part>], count: Int, late: Set<LateMark>) -> Bool {
  every mark: LateMark {
    late.has(mark) == any paragraph in 0..count { late_marks_spec.is_late(told, paragraph, mark) }
  }
}

proof fn distances_are_told(route: Route, told: [List<Part>]) {
  require narrate.tells(told, route)

  claim has_distances(route, places_in(told))
  claim every i, parts in places_in(told) {
    parts.first_where(part => part is :at(_)) is some(:at(km)) and km == route.places[i].km
  }
}

proof fn from_to_marks_are_all_found(part: Part) {
  claim every (origin, goal) in part.from_to_marks() {
    late_marks_spec.holds(part, :from_to(origin, goal))
  }

  claim every phrase: Phrase {
    if late_marks_spec.holds(part, phrase) and phrase is :from_to(origin, goal) {
      part.from_to_marks().has((origin, goal))
    }
  }
}

proof fn lowest_is_right(route: Route, printed: [List<Part>], origin: End, goal: End, km: Km) {
  require has_distances(route, printed)

  claim (lowest_km(origin, goal, route) == km)
    == late_marks_spec.is_lowest(printed, :from_to(origin, goal), km.units)
}

proof fn lowest_are_all_found(route: Route, printed: [List<Part>], parts: [Part]) {
  require has_distances(route, printed)

  spec from_to_marks = parts.flat_map(part => part.from_to_marks())
  claim every km in lowest_distances(parts, route) {
    late_marks_spec.has_mark_from(printed, parts, km.units)
  } by {
    prove every (origin, goal) in from_to_marks {
      any part in parts { late_marks_spec.holds(part, :from_to(origin, goal)) }
    } by {
      prove every part in parts {
        every (one, other) in part.from_to_marks() {
          late_marks_spec.holds(part, :from_to(one, other))
        }
      } by {
        from_to_marks_are_all_found(part)
      }
    }

    prove every (origin, goal) in from_to_marks {
      if lowest_km(origin, goal, route) == km {
        late_marks_spec.has_mark_from(printed, parts, km.units)
      }
    }
  }

  claim every km: Km {
    if late_marks_spec.has_mark_from(printed, parts, km.units) {
      lowest_distances(parts, route).has(km)
    }
  } by {
    prove every part in parts {
      every phrase: Phrase {
        if late_marks_spec.holds(part, phrase)
            and late_marks_spec.is_lowest(printed, phrase, km.units) {
          lowest_distances(parts, route).has(km)
        }
      }
    } by {
      from_to_marks_are_all_found(part)
    }
  }
}

proof fn spot_is_known(
  route: Route,
  told: [List<Part>],
  found: LinesByPlace,
  paragraph: Size,
  part: Part,
  phrase: Phrase,
  metres: Int,
) {
  require has_distances(route, places_in(told)), route.start_km() == 0
  require late_marks_spec.points_out(told, found)
  require paragraph < told.size, told[paragraph].has(part)
  require late_marks_spec.holds(part, phrase),
    late_marks_spec.names(places_in(told), phrase, metres)

  claim late_marks_spec.is_known_by(told, found, paragraph, metres)

  spec above = places_in(told[..paragraph + 1]).size
  if above > 0
      and route.places[above - 1].km.units > metres
      and phrase is :from_to(origin, goal)
      and lowest_km(origin, goal, route) is some(from) {
    spec mark = LateMark {
      from,
      words_at: route.places[above - 1].km,
      is_below: not outline.is_place(told[paragraph]),
    }

    lowest_is_right(route, places_in(told), origin, goal, from)
    prove late_marks_spec.is_late(told, paragraph, mark)
    prove late_marks_spec.is_under(found, last_place_by(route, from), mark)
  }
}

proof fn all_is_in_time(route: Route, told: [List<Part>], found: LinesByPlace) {
  require has_distances(route, places_in(told)), route.start_km() == 0
  require late_marks_spec.points_out(told, found)

  claim every paragraph, parts in told {
    every part in parts {
      every phrase: Phrase {
        every metres: Int {
          if late_marks_spec.holds(part, phrase)
              and late_marks_spec.names(places_in(told), phrase, metres) {
            late_marks_spec.is_known_by(told, found, paragraph, metres)
          }
        }
      }
    }
  } by {
    spot_is_known(route, told, found, paragraph, part, phrase, metres)
  }
}
