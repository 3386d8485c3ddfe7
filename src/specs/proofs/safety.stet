// Why a reversal of sound notes is safe. Roads and stretches go by induction from the writer's
// finish.
part of safety

proof fn road_is_the_same(written: [List<Part>], printed: [List<Part>], route: Route, leg: Int) {
  require survey_spec.has_roads(route, written),
    reversal.are_places_retold(written, printed),
    0 <= leg < written.size - 1
  decreases written.size - leg

  claim road_from(printed, written.size - 2 - leg) == road_from(written, leg)

  if leg < written.size - 2 { road_is_the_same(written, printed, route, leg + 1) }
}

proof fn stretch_is_the_same(
  written: [List<Part>],
  printed: [List<Part>],
  route: Route,
  leg: Int,
  kind: Kind,
) {
  require survey_spec.has_stretches(route, written),
    reversal.are_places_retold(written, printed),
    0 <= leg < written.size
  decreases written.size - leg

  claim is_as_warned(written, printed, leg, kind)

  reversal.warnings_follow_stretches(written, route, leg, kind)
  if leg < written.size - 1 {
    stretch_is_the_same(written, printed, route, leg + 1, kind)
    prove if written[leg + 1].any(part => is_beginning(part, kind)) {
      warning_from(written, leg, kind) is none
    }

    prove printed[written.size - 2 - leg].has(:ends(opposite_of(kind)))
      == written[leg + 1].any(part => is_beginning(part, kind))
  }
}

proof fn a_leg_has_one_slope(written: [List<Part>], route: Route, leg: Int) {
  require survey_spec.has_stretches(route, written), 0 <= leg < written.size - 1
  require survey_spec.has_sound_slopes(route.places, route.stretches)

  claim has_one_slope(written, leg)

  distances_never_go_down(route)
  reversal.warnings_follow_stretches(written, route, leg, :climb)
  reversal.warnings_follow_stretches(written, route, leg, :descent)
}

pub proof fn a_reversal_is_safe(notes: [List<Part>], route: Route, told: [List<Part>]) {
  require survey_spec.describes(notes, route), reversal.is_reversal(notes, told)

  claim is_safe(notes, told)

  spec written = places_in(notes)
  spec printed = places_in(told)
  spec last = written.size - 1
  prove every i in 0..written.size {
    metres_at(printed, last - i) == metres_at(written, last) - metres_at(written, i)
      and has_water(printed[last - i]) == has_water(written[i])
      and has_doubtful_water(printed[last - i]) == has_doubtful_water(written[i])
  }

  prove every leg in 0..last {
    road_from(printed, last - 1 - leg) == road_from(written, leg)
  } by {
    road_is_the_same(written, printed, route, leg)
  }

  prove every leg in 0..last {
    every kind: Kind { is_as_warned(written, printed, leg, kind) }
  } by {
    stretch_is_the_same(written, printed, route, leg, kind)
  }

  prove every leg in 0..last { has_one_slope(printed, leg) } by {
    a_leg_has_one_slope(written, route, last - 1 - leg)
    stretch_is_the_same(written, printed, route, last - 1 - leg, :climb)
    stretch_is_the_same(written, printed, route, last - 1 - leg, :descent)
  }
}

proof fn stops_are_the_same(written: [List<Part>], route: Route, back: Route, place: Int) {
  require survey_spec.has_places(route, written),
    mirror.is_mirrored_route(route, back),
    0 <= place < written.size

  claim gaps.is_stop(back, route.last() - place) == has_water(written[place])
}

// Of the first `count` stretches, at most one of a kind has this leg, since they follow each other.
proof fn a_leg_counts_once(
  written: [List<Part>],
  route: Route,
  kind: Kind,
  first: Size,
  leg: Size,
  count: Size,
) {
  require survey_spec.has_stretches(route, written), first <= leg < route.last()
  require count <= route.stretches.size
  decreases count

  spec stretches = route.stretches[..count]
  spec is_on_it = any stretch in stretches {
    stretch.kind == kind and stretch.first <= leg < stretch.last
  }

  claim fill_ups_spec.metres_of(route, stretches, kind, first, leg + 1)
    == fill_ups_spec.metres_of(route, stretches, kind, first, leg)
      + if is_on_it { route.places[leg + 1].km.units - route.places[leg].km.units } else { 0 }

  distances_never_go_down(route)
  if count > 0 {
    a_leg_counts_once(written, route, kind, first, leg, count - 1)
  }
}

proof fn legs_add_up(written: [List<Part>], route: Route, kind: Kind, first: Size, last: Size) {
  require survey_spec.has_stretches(route, written), first <= last <= route.last()
  decreases last

  claim metres_ridden_on(written, kind, first, last)
    == fill_ups_spec.metres_of(route, route.stretches, kind, first, last)

  if first < last {
    legs_add_up(written, route, kind, first, last - 1)
    a_leg_counts_once(written, route, kind, first, last - 1, route.stretches.size)
    reversal.warnings_follow_stretches(written, route, last - 1, kind)
  }
}

proof fn totals_are_mirrored(
  route: Route,
  back: Route,
  kind: Kind,
  first: Size,
  last: Size,
  count: Size,
) {
  require mirror.is_mirrored_route(route, back), first <= last <= route.last()
  require count <= route.stretches.size
  decreases count

  claim fill_ups_spec.metres_of(route, route.stretches[..count], kind, first, last)
    == fill_ups_spec.metres_of(
      back,
      back.stretches[..count],
      opposite_of(kind),
      route.last() - last,
      route.last() - first,
    )

  if count > 0 {
    totals_are_mirrored(route, back, kind, first, last, count - 1)
  }
}
