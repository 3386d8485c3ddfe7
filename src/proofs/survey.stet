// What holds of a survey after each paragraph. At the end, these add up to `reading.describes`.
part of survey

// This is the paragraph of the next place to be read.
spec fn Survey.comes_to(self, parts: [Part]) -> Bool {
  @places.size < @written.size and @written[@places.size] == parts
}

spec fn Survey.has_places(self) -> Bool {
  @legs.size == max(@places.size - 1, 0)
    and @reached.units == outline.metres_at(@written, @places.size - 1)
    and every i, place in @places { reading.is_place_read(@written, i, place) }
}

spec fn Survey.has_remarks(self, notes: [List<Part>]) -> Bool {
  (@places.size == 0 or outline.all_spell(outline.remarks_in(notes, 0), @preface))
    and (every i, leg in @legs {
      outline.all_spell(outline.remarks_in(notes, i + 1), leg.remarks)
    })
    and outline.all_spell(outline.remarks_in(notes, @places.size), @remarks)
}

spec fn Survey.has_roads(self) -> Bool {
  @places.size <= @written.size
    and @road == outline.road_from(@written, @places.size - 1)
    and (every i, leg in @legs { leg.road == outline.road_from(@written, i) })
    and every i in 0..@places.size {
      reading.has_sound_waypoints(@written[i], i == 0, @is_finished and i == @places.size - 1)
    }
}

// What these parts, of which at most one is a start, a turn or a finish, have done to the survey.
spec fn Survey.has_followed_waypoints(self, parts: [Part], road_before: Road) -> Bool {
  @is_finished == (any part in parts { part is :finish })
    and (every part in parts {
      if part is :start(road) | :junction(_, road) { @road == road }
    })
    and (@road == road_before or any part in parts { part is :start(_) | :junction(_, _) })
}
