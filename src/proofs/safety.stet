// Why a reversal of sound notes is safe. Roads and stretches go by induction from the writer's
// finish.
part of safety

proof fn road_is_the_same(written: [List<Part>], printed: [List<Part>], route: Route, leg: Int) {
  require reading.has_roads(route, written),
    reversal.are_places_retold(written, printed),
    0 <= leg < written.size - 1
  decreases written.size - leg

  claim road_from(printed, written.size - 2 - leg) == road_from(written, leg)

  if leg < written.size - 2 { road_is_the_same(written, printed, route, leg + 1) }
}

proof fn stretch_is_the_same(
  written: [List<Part>],
  printed: [List<Part>],
  route: Route,
  leg: Int,
  kind: Kind,
) {
  require reading.has_stretches(route, written),
    reversal.are_places_retold(written, printed),
    0 <= leg < written.size
  decreases written.size - leg

  claim is_as_warned(written, printed, leg, kind)

  reversal.warnings_follow_stretches(written, route, leg, kind)
  if leg < written.size - 1 {
    stretch_is_the_same(written, printed, route, leg + 1, kind)
    prove if written[leg + 1].any(part => is_beginning(part, kind)) {
      warning_from(written, leg, kind) is none
    }

    prove printed[written.size - 2 - leg].has(:ends(opposite_of(kind)))
      == written[leg + 1].any(part => is_beginning(part, kind))
  }
}

pub proof fn a_reversal_is_safe(notes: [List<Part>], route: Route, told: [List<Part>]) {
  require reading.describes(notes, route), reversal.is_reversal(notes, told)

  claim is_safe(notes, told)

  spec written = places_in(notes)
  spec printed = places_in(told)
  spec last = written.size - 1
  prove every i in 0..written.size {
    metres_at(printed, last - i) == metres_at(written, last) - metres_at(written, i)
      and has_water(printed[last - i]) == has_water(written[i])
      and has_doubtful_water(printed[last - i]) == has_doubtful_water(written[i])
  }

  prove every leg in 0..last {
    road_from(printed, last - 1 - leg) == road_from(written, leg)
  } by {
    road_is_the_same(written, printed, route, leg)
  }

  prove every leg in 0..last {
    every kind: Kind { is_as_warned(written, printed, leg, kind) }
  } by {
    stretch_is_the_same(written, printed, route, leg, kind)
  }
}

proof fn water_is_not_made_up(written: [List<Part>], route: Route, back: Route, place: Int) {
  require reading.has_places(route, written),
    mirror.is_mirrored_route(route, back),
    0 <= place < written.size

  claim if gaps.is_stop(back, route.last() - place) { has_water(written[place]) }
}
