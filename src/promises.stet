// What a rider of the reversed route is told, set beside what the writer said. Most promises
// are about any one item of any one place.
import ./marks { Part }
import ./narrate { part_for }
import ./route { Route }
import ./specs/mirror {
  are_mirrored, is_mirrored, is_mirrored_kind, is_mirrored_phrase, is_mirrored_side,
}

// The part at this position in a place's paragraph.
fn said(route: Route, place: Size, position: Size) -> Part {
  proved require has_item(route, place, position)
  claim never panics

  part_for(route, place, route.places[place].items[position])
}

// The part at the same position in the same place's paragraph, once the route is reversed.
fn said_in_reverse(route: Route, place: Size, position: Size) -> Part {
  proved require has_item(route, place, position)
  claim never panics

  said(route.reversed(), route.last() - place, position)
}

spec fn has_item(route: Route, place: Size, position: Size) -> Bool {
  place < route.places.size and position < route.places[place].items.size
}

pub proof fn no_item_is_lost_or_added(route: Route, place: Size) {
  require place < route.places.size

  claim route.reversed().places[route.last() - place].items.size == route.places[place].items.size
}

pub proof fn distances_add_up_to_the_whole(route: Route, place: Size, position: Size) {
  require has_item(route, place, position)

  claim if said(route, place, position) is :at(km) {
    said_in_reverse(route, place, position) is :at(remaining)
      and (km - route.start_km()) + remaining == route.length()
  }
}

pub proof fn water_remains(route: Route, place: Size, position: Size) {
  require has_item(route, place, position)

  claim (said(route, place, position) is :water(_, _, _))
    == (said_in_reverse(route, place, position) is :water(_, _, _))
  claim if said(route, place, position) is :water(supply, side, remark) {
    said_in_reverse(route, place, position) is :water(new_supply, new_side, new_remark)
      and new_supply == supply
      and is_mirrored_side(side, new_side)
      and is_mirrored(route.finish_km().units, remark, new_remark)
  }
}

pub proof fn words_stay_and_sides_swap(route: Route, place: Size, position: Size) {
  require has_item(route, place, position)

  claim if said(route, place, position) is :phrase(phrase) {
    said_in_reverse(route, place, position) is :phrase(new_phrase)
      and is_mirrored_phrase(route.finish_km().units, phrase, new_phrase)
  }
}

// The rider leaves each junction by the road that the writer arrived on.
pub proof fn turns_lead_back(route: Route, place: Size, position: Size) {
  require has_item(route, place, position)

  claim if said(route, place, position) is :junction(turn, _) {
    said_in_reverse(route, place, position) is :junction(new_turn, road)
      and road == route.legs[place - 1].road
      and match turn {
        :straight => new_turn is :straight
        :bend(bend, side) =>
          new_turn is :bend(new_bend, new_side) and new_bend == bend and new_side != side
      }
  }
}

// The rider is warned where the writer left the stretch, and not on leaving it.
pub proof fn warnings_come_on_entering(route: Route, place: Size, position: Size, index: Size) {
  require has_item(route, place, position), index < route.stretches.size
  require route.places[place].items[position] == :boundary(index)

  claim if place == route.stretches[index].last {
    said_in_reverse(route, place, position) is :begins(kind, warning)
      and is_mirrored_kind(route.stretches[index].kind, kind)
      and is_mirrored(route.finish_km().units, route.stretches[index].warning, warning)
  }

  claim if place == route.stretches[index].first {
    said_in_reverse(route, place, position) is :ends(kind)
      and is_mirrored_kind(route.stretches[index].kind, kind)
  }
}

pub proof fn remarks_at_the_top_and_bottom_are_mirrored(route: Route) {
  claim are_mirrored(route.finish_km().units, route.preface, route.reversed().preface)
  claim are_mirrored(route.finish_km().units, route.postscript, route.reversed().postscript)
}

pub proof fn remarks_between_places_are_mirrored(route: Route, leg: Size) {
  require leg < route.legs.size

  claim are_mirrored(
    route.finish_km().units,
    route.legs[leg].remarks,
    route.reversed().legs[route.last() - 1 - leg].remarks,
  )
}
