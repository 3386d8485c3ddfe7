// Specifies reversing in src/route.stet: what it is for one thing to be another, seen from the
// opposite direction. This is worded apart from the code, so keep it from calling the code's
// helpers, such as `Side.opposite`.
//
// `finish` is the writer's distance at their finish, in metres.
import ../marks { End, Kind, Km, Phrase, Remark, Side, Turn }
import ../route { Item, Place, Route, Stretch }

// The rider has come as far as the writer still had to go.
pub spec fn is_mirrored_km(finish: Int, km: Km, mirrored: Km) -> Bool {
  km.units + mirrored.units == finish
}

spec fn is_mirrored_end(finish: Int, end: End, mirrored: End) -> Bool {
  match end {
    :named(_) => mirrored == end
    :at(km) => mirrored is :at(other) and is_mirrored_km(finish, km, other)
    :start => mirrored is :finish
    :finish => mirrored is :start
  }
}

pub spec fn is_mirrored_phrase(finish: Int, phrase: Phrase, mirrored: Phrase) -> Bool {
  match phrase {
    :words(_) => mirrored == phrase
    :side(side) => mirrored is :side(other) and other != side
    :from_to(origin, goal) => mirrored is :from_to(from, to)
      and is_mirrored_end(finish, goal, from)
      and is_mirrored_end(finish, origin, to)
  }
}

pub spec fn is_mirrored(finish: Int, remark: Remark, mirrored: Remark) -> Bool {
  mirrored.size == remark.size
    and every i in 0..remark.size { is_mirrored_phrase(finish, remark[i], mirrored[i]) }
}

pub spec fn are_mirrored(finish: Int, remarks: [Remark], mirrored: [Remark]) -> Bool {
  mirrored.size == remarks.size
    and every i in 0..remarks.size { is_mirrored(finish, remarks[i], mirrored[i]) }
}

pub spec fn is_mirrored_side(side: Side?, mirrored: Side?) -> Bool {
  if side is none { mirrored is none } else { mirrored is not none and mirrored != side }
}

pub spec fn is_mirrored_kind(kind: Kind, mirrored: Kind) -> Bool {
  match kind {
    :climb => mirrored is :descent
    :descent => mirrored is :climb
    :other(_) => mirrored == kind
  }
}

pub spec fn is_mirrored_turn(turn: Turn, mirrored: Turn) -> Bool {
  match turn {
    :straight => mirrored is :straight
    :bend(bend, side) =>
      mirrored is :bend(new_bend, new_side) and new_bend == bend and new_side != side
  }
}

pub spec fn is_mirrored_item(finish: Int, item: Item, mirrored: Item) -> Bool {
  match item {
    :phrase(phrase) => mirrored is :phrase(other) and is_mirrored_phrase(finish, phrase, other)
    :distance | :terminus | :boundary(_) => mirrored == item
    :junction(turn) => mirrored is :junction(other) and is_mirrored_turn(turn, other)
    :water(supply, side, remark) => mirrored is :water(new_supply, new_side, new_remark)
      and new_supply == supply
      and is_mirrored_side(side, new_side)
      and is_mirrored(finish, remark, new_remark)
  }
}

pub spec fn is_mirrored_place(finish: Int, place: Place, mirrored: Place) -> Bool {
  is_mirrored_km(finish, place.km, mirrored.km)
    and mirrored.items.size == place.items.size
    and every i, item in place.items { is_mirrored_item(finish, item, mirrored.items[i]) }
}

// `last` is the index of the route's last place.
spec fn is_mirrored_stretch(finish: Int, last: Int, stretch: Stretch, mirrored: Stretch) -> Bool {
  mirrored.first == last - stretch.last
    and mirrored.last == last - stretch.first
    and is_mirrored_kind(stretch.kind, mirrored.kind)
    and is_mirrored(finish, stretch.warning, mirrored.warning)
}

pub spec fn is_mirrored_route(route: Route, mirrored: Route) -> Bool {
  last = route.legs.size
  finish = route.places[last].km.units
  mirrored.legs.size == last
    and mirrored.stretches.size == route.stretches.size
    and are_mirrored(finish, route.preface, mirrored.preface)
    and are_mirrored(finish, route.postscript, mirrored.postscript)
    and (every i, place in route.places {
      is_mirrored_place(finish, place, mirrored.places[last - i])
    })
    and (every i, leg in route.legs {
      mirrored.legs[last - 1 - i].road == leg.road
        and are_mirrored(finish, leg.remarks, mirrored.legs[last - 1 - i].remarks)
    })
    and every i, stretch in route.stretches {
      is_mirrored_stretch(finish, last, stretch, mirrored.stretches[i])
    }
}
