// What a rider of the reversed route is told, set beside what the writer said. Most promises
// are about any one item of any one place. They're worded apart from the code, so keep them from
// calling its helpers, such as `Side.opposite`.
import ./marks { End, Kind, Km, Part, Phrase, Remark, Side }
import ./narrate { part_for }
import ./route { Route }

// The part at this position in a place's paragraph.
fn said(route: Route, place: Size, position: Size) -> Part {
  proved require has_item(route, place, position)
  claim never panics

  part_for(route, place, route.places[place].items[position])
}

// The part at the same position in the same place's paragraph, once the route is reversed.
fn said_in_reverse(route: Route, place: Size, position: Size) -> Part {
  proved require has_item(route, place, position)
  claim never panics

  said(route.reversed(), route.last() - place, position)
}

spec fn has_item(route: Route, place: Size, position: Size) -> Bool {
  place < route.places.size and position < route.places[place].items.size
}

// What the writer had ridden to get there, and what the rider has, add up to the whole route.
spec fn is_same_spot(route: Route, km: Km, mirrored: Km) -> Bool {
  (km - route.start_km()) + mirrored == route.length()
}

spec fn is_mirrored_end(route: Route, end: End, mirrored: End) -> Bool {
  match end {
    :named(_) => mirrored == end
    :at(km) => mirrored is :at(other) and is_same_spot(route, km, other)
  }
}

spec fn is_mirrored_phrase(route: Route, phrase: Phrase, mirrored: Phrase) -> Bool {
  match phrase {
    :words(_) => mirrored == phrase
    :side(side) => mirrored is :side(other) and other != side
    :journey(origin, goal) => mirrored is :journey(from, to)
      and is_mirrored_end(route, goal, from)
      and is_mirrored_end(route, origin, to)
  }
}

spec fn is_mirrored(route: Route, remark: Remark, mirrored: Remark) -> Bool {
  mirrored.size == remark.size
    and every i in 0..remark.size { is_mirrored_phrase(route, remark[i], mirrored[i]) }
}

spec fn is_mirrored_side(side: Side?, mirrored: Side?) -> Bool {
  if side is none { mirrored is none } else { mirrored is not none and mirrored != side }
}

spec fn is_mirrored_kind(kind: Kind, mirrored: Kind) -> Bool {
  match kind {
    :climb => mirrored is :descent
    :descent => mirrored is :climb
    :other(_) => mirrored == kind
  }
}

pub proof fn no_item_is_lost_or_added(route: Route, place: Size) {
  require place < route.places.size

  claim route.reversed().places[route.last() - place].items.size == route.places[place].items.size
}

pub proof fn distances_add_up_to_the_whole(route: Route, place: Size, position: Size) {
  require has_item(route, place, position)

  claim if said(route, place, position) is :at(km) {
    said_in_reverse(route, place, position) is :at(remaining) and is_same_spot(route, km, remaining)
  }
}

pub proof fn water_remains(route: Route, place: Size, position: Size) {
  require has_item(route, place, position)

  claim (said(route, place, position) is :water(_, _))
    == (said_in_reverse(route, place, position) is :water(_, _))
  claim if said(route, place, position) is :water(side, remark) {
    said_in_reverse(route, place, position) is :water(new_side, new_remark)
      and is_mirrored_side(side, new_side)
      and is_mirrored(route, remark, new_remark)
  }
}

pub proof fn words_stay_and_sides_swap(route: Route, place: Size, position: Size) {
  require has_item(route, place, position)

  claim if said(route, place, position) is :phrase(phrase) {
    said_in_reverse(route, place, position) is :phrase(new_phrase)
      and is_mirrored_phrase(route, phrase, new_phrase)
  }
}

// The rider leaves each junction by the road that the writer arrived on.
pub proof fn turns_lead_back(route: Route, place: Size, position: Size) {
  require has_item(route, place, position)

  claim if said(route, place, position) is :junction(turn, _) {
    said_in_reverse(route, place, position) is :junction(new_turn, road)
      and road == route.legs[place - 1].road
      and match turn {
        :straight => new_turn is :straight
        :bend(bend, side) =>
          new_turn is :bend(new_bend, new_side) and new_bend == bend and new_side != side
      }
  }
}

// The rider is warned where the writer left the stretch, and not on leaving it.
pub proof fn warnings_come_on_entering(route: Route, place: Size, position: Size, index: Size) {
  require has_item(route, place, position), index < route.stretches.size
  require route.places[place].items[position] == :boundary(index)

  claim if place == route.stretches[index].last {
    said_in_reverse(route, place, position) is :begins(kind, warning)
      and is_mirrored_kind(route.stretches[index].kind, kind)
      and is_mirrored(route, route.stretches[index].warning, warning)
  }

  claim if place == route.stretches[index].first {
    said_in_reverse(route, place, position) is :ends(kind)
      and is_mirrored_kind(route.stretches[index].kind, kind)
  }
}

spec fn are_mirrored(route: Route, remarks: [Remark], mirrored: [Remark]) -> Bool {
  mirrored.size == remarks.size
    and every i in 0..remarks.size { is_mirrored(route, remarks[i], mirrored[i]) }
}

pub proof fn remarks_at_the_top_and_bottom_are_mirrored(route: Route) {
  claim are_mirrored(route, route.preface, route.reversed().preface)
  claim are_mirrored(route, route.postscript, route.reversed().postscript)
}

pub proof fn remarks_between_places_are_mirrored(route: Route, leg: Size) {
  require leg < route.legs.size

  claim are_mirrored(
    route,
    route.legs[leg].remarks,
    route.reversed().legs[route.last() - 1 - leg].remarks,
  )
}
