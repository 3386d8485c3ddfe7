// A route, and what it is to ride it the other way.
import ./marks { End, Kind, Km, Phrase, Remark, Road, Side, Supply, Turn }
import ./specs/mirror

// What a place's paragraph holds, in the order that it was written.
pub type Item =
  | phrase(Phrase)
  | distance
  | terminus  // the start or the finish
  | junction(Turn)
  | boundary(Size)  // either end of the stretch that has this index
  | water(Supply, Side?, Remark)

pub data Place { km: Km, items: List<Item> } where items.any(item => item is :distance)

pub fn Place.has_water(self) -> Bool { @items.any(item => item is :water(:sure, _, _)) }

pub fn Place.is_doubtful(self) -> Bool {
  @items.any(item => item is :water(:doubtful, _, _)) and not @has_water()
}

// The ground between one place and the next. A road's name is kept here and not at a junction,
// since which junction enters it depends on the direction.
pub data Leg { road: Road, remarks: List<Remark> }

// It runs between the places that have these indexes.
pub data Stretch { kind: Kind, first: Size, last: Size, warning: Remark } where first < last

// Leg i leads from place i to place i + 1. Distances are as the rider counts them, so the start
// needn't be at km 0.
pub data Route {
  preface: List<Remark>,
  places: List<Place>,
  legs: List<Leg>,
  stretches: List<Stretch>,
  postscript: List<Remark>,
}
  where legs.size >= 1
    and places.size == legs.size + 1
    and is_in_order(places)
    and stretches.all(stretch => stretch.last < places.size)
    and every i in 0..places.size {
      places[i].items.all(item => item.fits(i, legs.size, stretches))
    }
    and preface.all(remark => extent_of(places).has_remark(remark))
    and places.all(place => extent_of(places).has_place(place))
    and legs.all(leg => leg.remarks.all(remark => extent_of(places).has_remark(remark)))
    and stretches.all(stretch => extent_of(places).has_remark(stretch.warning))
    and postscript.all(remark => extent_of(places).has_remark(remark))

fn is_in_order(places: [Place]) -> Bool {
  places.size > 0
    and (every i in 1..places.size { places[i - 1].km <= places[i].km })
    and places[0].km <= places[places.size - 1].km
}

// Whether this item makes sense at the place that has this index.
fn Item.fits(self, place: Int, finish: Int, stretches: [Stretch]) -> Bool {
  match self {
    :terminus => place == 0 or place == finish
    :junction(_) => 0 < place < finish
    :boundary(index) =>
      index < stretches.size and (place == stretches[index].first or place == stretches[index].last)
    :phrase(_) | :distance | :water(_, _, _) => true
  }
}

// The distances at a route's two ends. Every distance that it mentions lies between them.
data Extent { start: Km, finish: Km } where start <= finish

fn extent_of(places: [Place]) -> Extent {
  require places.size > 0 and places[0].km <= places[places.size - 1].km

  Extent { start: places[0].km, finish: places[places.size - 1].km }
}

spec fn Extent.reversed(self) -> Extent { Extent { start: 0, finish: @finish - @start } }

fn Extent.has(self, km: Km) -> Bool { @start <= km <= @finish }

fn Extent.has_end(self, end: End) -> Bool {
  match end {
    :named(_) | :start | :finish => true
    :at(km) => @has(km)
  }
}

fn Extent.has_phrase(self, phrase: Phrase) -> Bool {
  match phrase {
    :words(_) | :side(_) => true
    :from_to(origin, goal) => @has_end(origin) and @has_end(goal)
  }
}

fn Extent.has_remark(self, remark: Remark) -> Bool { remark.all(phrase => @has_phrase(phrase)) }

fn Extent.has_item(self, item: Item) -> Bool {
  match item {
    :phrase(phrase) => @has_phrase(phrase)
    :water(_, _, remark) => @has_remark(remark)
    :distance | :terminus | :junction(_) | :boundary(_) => true
  }
}

fn Extent.has_place(self, place: Place) -> Bool {
  @has(place.km) and place.items.all(item => @has_item(item))
}

// The index of the finish among the places.
pub fn Route.last(self) -> Size {
  claim result == @places.size - 1

  @legs.size
}

pub fn Route.start_km(self) -> Km { @places[0].km }

pub fn Route.finish_km(self) -> Km { @places[@last()].km }

pub fn Route.length(self) -> Km { @finish_km() - @start_km() }

pub proof fn distances_never_go_down(route: Route) {
  claim every j in 0..route.places.size {
    every i in 0..j { route.places[i].km <= route.places[j].km }
  }
}

fn reversed_km(km: Km, extent: Extent) -> Km {
  require extent.has(km)

  extent.finish - km
}

fn reversed_end(end: End, extent: Extent) -> End {
  match end {
    :named(name) => :named(name)
    :at(km) => :at(reversed_km(km, extent))
    :start => :finish
    :finish => :start
  }
}

fn reversed_phrase(phrase: Phrase, extent: Extent) -> Phrase {
  match phrase {
    :words(text) => :words(text)
    :side(side) => :side(side.opposite)
    :from_to(origin, goal) => :from_to(reversed_end(goal, extent), reversed_end(origin, extent))
  }
}

fn reversed_remark(remark: Remark, extent: Extent) -> Remark {
  require extent.has_remark(remark)
  claim extent.reversed().has_remark(result)
  claim mirror.is_mirrored(extent.finish.units, remark, result)

  remark.map(phrase => reversed_phrase(phrase, extent))
}

fn reversed_turn(turn: Turn) -> Turn {
  match turn {
    :straight => :straight
    :bend(bend, side) => :bend(bend, side.opposite)
  }
}

fn Item.reversed(self, extent: Extent) -> Item {
  require extent.has_item(self)
  claim extent.reversed().has_item(result)
  claim mirror.is_mirrored_item(extent.finish.units, self, result)

  match self {
    :phrase(phrase) => :phrase(reversed_phrase(phrase, extent))
    :distance => :distance
    :terminus => :terminus
    :junction(turn) => :junction(reversed_turn(turn))
    :boundary(stretch) => :boundary(stretch)
    :water(supply, side, remark) => :water(supply, side?.opposite, reversed_remark(remark, extent))
  }
}

fn Place.reversed(self, extent: Extent) -> Place {
  require extent.has_place(self)
  claim extent.reversed().has_place(result)
  claim mirror.is_mirrored_place(extent.finish.units, self, result)

  Place { km: reversed_km(@km, extent), items: @items.map(item => item.reversed(extent)) }
}

fn Leg.reversed(self, extent: Extent) -> Leg {
  require @remarks.all(remark => extent.has_remark(remark))
  claim result.remarks.all(remark => extent.reversed().has_remark(remark))

  Leg { road: @road, remarks: @remarks.map(remark => reversed_remark(remark, extent)) }
}

fn Stretch.reversed(self, finish: Size, extent: Extent) -> Stretch {
  require @last <= finish
  require extent.has_remark(@warning)

  Stretch {
    kind: @kind.opposite(),
    first: finish - @last,
    last: finish - @first,
    warning: reversed_remark(@warning, extent),
  }
}

pub fn Route.reversed(self) -> Route {
  claim never panics
  claim result.start_km() == 0 and result.length() == @length()
  claim result.places.size == @places.size
  claim every i, place in @places { result.places[@last() - i].km == @finish_km() - place.km }
  claim mirror.is_mirrored_route(self, result)

  extent = extent_of(@places)
  Route {
    preface: @preface.map(remark => reversed_remark(remark, extent)),
    places: @places.reversed().map(place => place.reversed(extent)),
    legs: @legs.reversed().map(leg => leg.reversed(extent)),
    stretches: @stretches.map(stretch => stretch.reversed(@last(), extent)),
    postscript: @postscript.map(remark => reversed_remark(remark, extent)),
  }
}
