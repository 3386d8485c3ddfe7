// Why reading, reversing and telling add up to `is_reversal`.
part of reversal

// A reader who goes by the marks alone is on just the stretches that the route has.
pub proof fn warnings_follow_stretches(
  written: [List<Part>],
  route: Route,
  place: Int,
  kind: Kind,
) {
  require survey_spec.has_stretches(route, written), place < written.size
  decreases place + 1

  claim every stretch in route.stretches {
    if stretch.kind == kind and stretch.first <= place < stretch.last {
      warning_from(written, place, kind) == stretch.warning
    }
  }

  claim warning_from(written, place, kind) is none or any stretch in route.stretches {
    stretch.kind == kind and stretch.first <= place < stretch.last
  }

  if place >= 0 { warnings_follow_stretches(written, route, place - 1, kind) }
}

proof fn part_is_retold(
  written: [List<Part>],
  route: Route,
  back: Route,
  place: Size,
  position: Size,
) {
  require survey_spec.has_roads(route, written), survey_spec.has_stretches(route, written)
  require mirror.is_mirrored_route(route, back)
  require place < written.size, position < written[place].size

  spec there = route.last() - place
  claim is_retold(
    written,
    place,
    written[place][position],
    narrate.part_for(back, there, back.places[there].items[position]),
  )

  if written[place][position] is :ends(kind) {
    warnings_follow_stretches(written, route, place - 1, kind)
  }
}

proof fn remarks_are_retold(
  finish: Int,
  written: [List<Part>],
  remarks: [Remark],
  mirrored: [Remark],
  told: [List<Part>],
) {
  require outline.all_spell(written, remarks),
    mirror.are_mirrored(finish, remarks, mirrored),
    outline.all_spell(told, mirrored)

  claim are_remarks_retold(finish, written, told)
}

pub proof fn the_steps_add_up(notes: [List<Part>], route: Route, back: Route, told: [List<Part>]) {
  require survey_spec.describes(notes, route),
    mirror.is_mirrored_route(route, back),
    narrate.tells(told, back)

  claim is_reversal(notes, told)

  spec written = places_in(notes)
  spec count = written.size
  spec finish = finish_of(written)

  // The remarks at the top.
  remarks_are_retold(finish, remarks_in(notes, 0), route.preface, back.preface, remarks_in(told, 0))

  // Those at the bottom.
  remarks_are_retold(
    finish,
    remarks_in(notes, count),
    route.postscript,
    back.postscript,
    remarks_in(told, count),
  )

  // Those on each leg.
  prove every n in 1..count {
    are_remarks_retold(finish, remarks_in(notes, n), remarks_in(told, count - n))
  } by {
    remarks_are_retold(
      finish,
      remarks_in(notes, n),
      route.legs[n - 1].remarks,
      back.legs[count - 1 - n].remarks,
      remarks_in(told, count - n),
    )
  }

  // The places, a part at a time.
  prove every i in 0..written.size {
    is_place_retold(written, i, places_in(told)[written.size - 1 - i])
  } by {
    prove every j in 0..written[i].size {
      is_retold(written, i, written[i][j], places_in(told)[written.size - 1 - i][j])
    } by {
      part_is_retold(written, route, back, i, j)
    }
  }
}
