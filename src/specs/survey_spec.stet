// Specifies src/survey.stet: what it is for a route to be the one that some notes describe.
// `written` is always the notes' places, without their remarks.
import ../marks { End, Km, Part, Phrase, Remark }
import ../prose { Paragraph }
import ../route { Item, Place, Route, Stretch }
import ./outline { all_spell, is_distance, metres_at, places_in, remarks_in, road_from }

pub spec fn notes_in(paragraphs: [Paragraph]) -> List<List<Part>> {
  paragraphs.map(paragraph => paragraph.parts)
}

pub spec fn is_read_as(part: Part, item: Item) -> Bool {
  match part {
    :phrase(phrase) => item == :phrase(phrase)
    :at(_) | :further(_) => item is :distance
    :start(_) | :finish => item is :terminus
    :junction(turn, _) => item == :junction(turn)
    :begins(_, _) | :ends(_) => item is :boundary(_)
    :water(supply, side, remark) => item == :water(supply, side, remark)
  }
}

pub spec fn has_one_distance(parts: [Part]) -> Bool { parts.count(part => is_distance(part)) == 1 }

pub spec fn is_place_read(written: [List<Part>], index: Int, place: Place) -> Bool {
  0 <= index < written.size
    and has_one_distance(written[index])
    and place.km.units == metres_at(written, index)
    and place.items.size == written[index].size
    and every i, part in written[index] { is_read_as(part, place.items[i]) }
}

pub spec fn has_places(route: Route, written: [List<Part>]) -> Bool {
  route.places.size == written.size
    and every i, place in route.places { is_place_read(written, i, place) }
}

pub spec fn has_remarks(route: Route, notes: [List<Part>]) -> Bool {
  all_spell(remarks_in(notes, 0), route.preface)
    and (every i, leg in route.legs { all_spell(remarks_in(notes, i + 1), leg.remarks) })
    and all_spell(remarks_in(notes, route.places.size), route.postscript)
}

pub spec fn is_waypoint(part: Part) -> Bool { part is :start(_) | :junction(_, _) | :finish }

// Only the first place has a start, and only the last a finish, and a turn can't share with either.
pub spec fn has_sound_waypoints(parts: [Part], is_first: Bool, is_last: Bool) -> Bool {
  (any part in parts { part is :start(_) }) == is_first
    and (any part in parts { part is :finish }) == is_last
    and every j in 0..parts.size {
      every i in 0..j { not (is_waypoint(parts[i]) and is_waypoint(parts[j])) }
    }
}

pub spec fn has_roads(route: Route, written: [List<Part>]) -> Bool {
  (every i, leg in route.legs { leg.road == road_from(written, i) })
    and every i, parts in written { has_sound_waypoints(parts, i == 0, i == written.size - 1) }
}

// Whether this part, at the place that has this index, is one of the stretch's two marks.
spec fn is_mark_of(stretch: Stretch, place: Int, part: Part) -> Bool {
  (place == stretch.first and part == :begins(stretch.kind, stretch.warning))
    or (place == stretch.last and part == :ends(stretch.kind))
}

// Each stretch has both of its marks, each mark belongs to its stretch, and those of one kind
// follow each other. That leaves only one way to pair the marks.
pub spec fn has_stretches(route: Route, written: [List<Part>]) -> Bool {
  has_places(route, written)
    and (every stretch in route.stretches {
      written[stretch.first].has(:begins(stretch.kind, stretch.warning))
        and written[stretch.last].has(:ends(stretch.kind))
    })
    and (every i, place in route.places {
      every j, item in place.items {
        if item is :boundary(index) { is_mark_of(route.stretches[index], i, written[i][j]) }
      }
    })
    and every j, later in route.stretches {
      every i in 0..j {
        route.stretches[i].kind != later.kind or route.stretches[i].last < later.first
      }
    }
}

// Whether the two stretches are a climb and a descent that share more than 0 km.
pub spec fn are_at_odds(places: [Place], one: Stretch, other: Stretch) -> Bool {
  ((one.kind is :climb and other.kind is :descent)
      or (one.kind is :descent and other.kind is :climb))
    and one.last < places.size
    and other.last < places.size
    and max(places[one.first].km, places[other.first].km)
      < min(places[one.last].km, places[other.last].km)
}

pub spec fn has_sound_slopes(places: [Place], stretches: [Stretch]) -> Bool {
  every j, later in stretches {
    every i in 0..j { not are_at_odds(places, stretches[i], later) }
  }
}

spec fn is_end_within(end: End, start: Km, finish: Km) -> Bool {
  if end is :at(km) { start <= km <= finish }
}

pub spec fn is_phrase_within(phrase: Phrase, start: Km, finish: Km) -> Bool {
  if phrase is :from_to(origin, goal) {
    is_end_within(origin, start, finish) and is_end_within(goal, start, finish)
  }
}

pub spec fn is_remark_within(remark: Remark, start: Km, finish: Km) -> Bool {
  every phrase in remark { is_phrase_within(phrase, start, finish) }
}

// Whether the distances in a part's from-to marks all lie between these two.
pub spec fn is_within(part: Part, start: Km, finish: Km) -> Bool {
  match part {
    :phrase(phrase) => is_phrase_within(phrase, start, finish)
    :begins(_, remark) | :water(_, _, remark) => is_remark_within(remark, start, finish)
    :at(_) | :further(_) | :start(_) | :junction(_, _) | :finish | :ends(_) => true
  }
}

pub spec fn are_within(notes: [List<Part>], start: Km, finish: Km) -> Bool {
  every parts in notes {
    every part in parts { is_within(part, start, finish) }
  }
}

pub spec fn describes(notes: [List<Part>], route: Route) -> Bool {
  has_places(route, places_in(notes))
    and has_remarks(route, notes)
    and has_roads(route, places_in(notes))
    and has_stretches(route, places_in(notes))
    and has_sound_slopes(route.places, route.stretches)
}
