// What holds of a survey after each paragraph. At the end, these add up to `survey_spec.describes`.
part of survey

// This is the paragraph of the next place to be read.
spec fn Survey.comes_to(self, parts: [Part]) -> Bool {
  @places.size < @written.size and @written[@places.size] == parts
}

spec fn Survey.has_places(self) -> Bool {
  @legs.size == max(@places.size - 1, 0)
    and @reached.units == outline.metres_at(@written, @places.size - 1)
    and (every j, place in @places {
      place.km <= @reached and every i in 0..j { @places[i].km <= place.km }
    })
    and every i, place in @places { survey_spec.is_place_read(@written, i, place) }
}

spec fn Survey.has_remarks(self, notes: [List<Part>]) -> Bool {
  (@places.size == 0 or outline.all_spell(outline.remarks_in(notes, 0), @preface))
    and (every i, leg in @legs {
      outline.all_spell(outline.remarks_in(notes, i + 1), leg.remarks)
    })
    and outline.all_spell(outline.remarks_in(notes, @places.size), @remarks)
}

spec fn Survey.has_roads(self) -> Bool {
  @places.size <= @written.size
    and @road == outline.road_from(@written, @places.size - 1)
    and (every i, leg in @legs { leg.road == outline.road_from(@written, i) })
    and every i in 0..@places.size {
      survey_spec.has_sound_waypoints(@written[i], i == 0, @is_finished and i == @places.size - 1)
    }
}

// What these parts, of which at most one is a start, a turn or a finish, have done to the survey.
spec fn Survey.has_followed_waypoints(self, parts: [Part], road_before: Road) -> Bool {
  @is_finished == (any part in parts { part is :finish })
    and (every part in parts {
      if part is :start(road) | :junction(_, road) { @road == road }
    })
    and (@road == road_before or any part in parts { part is :start(_) | :junction(_, _) })
}

spec fn Begun.is_marked_in(self, written: [List<Part>]) -> Bool {
  @first < written.size
    and written[@first].has(:begins(@kind, @warning))
    and if @last is some(last) {
      @first < last < written.size and written[last].has(:ends(@kind))
    }
}

// Stretches of one kind follow each other, and `latest_stretch` finds the last of them.
spec fn Survey.has_stretches(self) -> Bool {
  (every begun in @stretches {
    begun.is_marked_in(@written) and begun.first <= (begun.last else begun.first) <= @places.size
  })
    and (every i, begun in @stretches {
      @latest_stretch.get(begun.kind) is some(latest) and i <= latest
    })
    and (every kind, i in @latest_stretch { i < @stretches.size and @stretches[i].kind == kind })
    and every j, later in @stretches {
      every i in 0..j {
        @stretches[i].kind != later.kind
          or (@stretches[i].last is some(last) and last < later.first)
      }
    }
}

// A stretch that has begun can only change by ending.
spec fn are_kept(before: [Begun], after: [Begun]) -> Bool {
  before.size <= after.size and every i, begun in before {
    after[i] == begun or (begun.last is none and after[i] == Begun { ..begun, last: after[i].last })
  }
}

// If the item is a boundary, it's of the stretch that this part, at this place, begins or ends.
spec fn is_paired(stretches: [Begun], place: Int, part: Part, item: Item) -> Bool {
  :boundary(index) = item else return true
  begun = stretches.get(index) else return false
  (begun.first == place and part == :begins(begun.kind, begun.warning))
    or (begun.last is some(last) and last == place and part == :ends(begun.kind))
}

spec fn are_paired(stretches: [Begun], place: Int, parts: [Part], items: [Item]) -> Bool {
  items.size <= parts.size
    and every i, item in items { is_paired(stretches, place, parts[i], item) }
}

spec fn Survey.has_pairs(self) -> Bool {
  @places.size <= @written.size
    and every i, place in @places { are_paired(@stretches, i, @written[i], place.items) }
}

// This is one of the parts of the next place to be read.
spec fn Survey.comes_upon(self, part: Part) -> Bool {
  @places.size < @written.size and @written[@places.size].has(part)
}

spec fn Survey.is_sound(self) -> Bool {
  @has_places() and @has_roads() and @has_stretches() and @has_pairs()
}

spec fn Begun.is_ended_as(self, stretch: Stretch) -> Bool {
  @kind == stretch.kind
    and @first == stretch.first
    and @last == stretch.last
    and @warning == stretch.warning
}

spec fn Survey.are_ended_as(self, stretches: [Stretch]) -> Bool {
  stretches.size == @stretches.size
    and every i, stretch in stretches { @stretches[i].is_ended_as(stretch) }
}

// Distances never go down, and the stretches of one kind follow each other among these places.
spec fn are_in_order(places: [Place], stretches: [Stretch]) -> Bool {
  (every j, place in places {
    every i in 0..j { places[i].km <= place.km }
  })
    and every j, later in stretches {
      later.last < places.size and every i in 0..j {
        stretches[i].kind != later.kind or stretches[i].last < later.first
      }
    }
}

// Whether this is the index of the last stretch of the kind, or none if there's none of it.
spec fn is_latest(stretches: [Stretch], kind: Kind, latest: Size?) -> Bool {
  (if latest is some(at) { at < stretches.size and stretches[at].kind == kind })
    and every i, stretch in stretches {
      if stretch.kind == kind { latest is some(at) and i <= at }
    }
}

proof fn from_to_ends_are_all_found(part: Part, start: Km, finish: Km) {
  claim survey_spec.is_within(part, start, finish) == every end in part.from_to_ends() {
    if end is :at(km) { start <= km <= finish }
  }
}

proof fn remarks_are_within(notes: [List<Part>], n: Int, remarks: [Remark], start: Km, finish: Km) {
  require survey_spec.are_within(notes, start, finish),
    outline.all_spell(outline.remarks_in(notes, n), remarks)

  claim every remark in remarks { survey_spec.is_remark_within(remark, start, finish) }
}

// These are the conditions that `Route` puts on its fields.
proof fn all_is_on_the_route(survey: Survey, notes: [List<Part>], stretches: [Stretch]) {
  require survey.is_sound(), survey.is_finished, survey.legs.size > 0, survey.has_remarks(notes)
  require survey.written == outline.places_in(notes), survey.places.size == survey.written.size
  require survey.are_ended_as(stretches)

  spec start = survey.places[0].km
  spec finish = survey.reached

  require survey_spec.are_within(notes, start, finish)

  claim survey.places[survey.legs.size].km == finish
  claim every remark in survey.preface { survey_spec.is_remark_within(remark, start, finish) }
  claim every remark in survey.remarks { survey_spec.is_remark_within(remark, start, finish) }
  claim every i, leg in survey.legs {
    every remark in leg.remarks { survey_spec.is_remark_within(remark, start, finish) }
  } by {
    remarks_are_within(notes, i + 1, leg.remarks, start, finish)
  }

  claim every stretch in stretches { survey_spec.is_remark_within(stretch.warning, start, finish) }
  claim every i, place in survey.places {
    every j, item in place.items {
      survey_spec.is_within(survey.written[i][j], start, finish) and match item {
        :phrase(phrase) => survey_spec.is_phrase_within(phrase, start, finish)
        :water(_, _, remark) => survey_spec.is_remark_within(remark, start, finish)
        :terminus => i == 0 or i == survey.legs.size
        :junction(_) => 0 < i < survey.legs.size
        :boundary(index) =>
          index < stretches.size and (i == stretches[index].first or i == stretches[index].last)
        :distance => true
      }
    }
  }

  prove survey_spec.are_within(survey.written, start, finish)
}
