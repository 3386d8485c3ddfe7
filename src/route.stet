// A route, and what it is to ride it the other way.
import ./marks { Kind, Km, Phrase, Remark, Road, Side, Turn }

// What a place's paragraph holds, in the order that it was written.
pub type Item =
  | phrase(Phrase)
  | distance
  | terminus  // the start or the finish
  | junction(Turn)
  | boundary(Size)  // either end of the stretch that has this index
  | water(Side?, Remark)

pub data Place { km: Km, items: List<Item> }

pub fn Place.has_water(self) -> Bool { @items.any(item => item is :water(_, _)) }

// The ground between one place and the next. A road's name is kept here and not at a junction,
// since which junction enters it depends on the direction.
pub data Leg { road: Road, remarks: List<Remark> }

// It runs between the places that have these indexes.
pub data Stretch { kind: Kind, first: Size, last: Size, warning: Remark } where first < last

// Leg i leads from place i to place i + 1. Distances are as the rider counts them, so the start
// needn't be at km 0.
pub data Route {
  preface: List<Remark>,
  places: List<Place>,
  legs: List<Leg>,
  stretches: List<Stretch>,
  postscript: List<Remark>,
}
  where legs.size >= 1
    and places.size == legs.size + 1
    and is_in_order(places)
    and stretches.all(stretch => stretch.last < places.size)
    and every i in 0..places.size {
      places[i].items.all(item => item.fits(i, legs.size, stretches))
    }

fn is_in_order(places: [Place]) -> Bool {
  places.size > 0
    and (every i in 1..places.size { places[i - 1].km <= places[i].km })
    and places.all(place => places[0].km <= place.km <= places[places.size - 1].km)
}

// Whether this item makes sense at the place that has this index.
fn Item.fits(self, place: Int, finish: Int, stretches: [Stretch]) -> Bool {
  match self {
    :terminus => place == 0 or place == finish
    :junction(_) => 0 < place < finish
    :boundary(index) =>
      index < stretches.size and (place == stretches[index].first or place == stretches[index].last)
    :phrase(_) | :distance | :water(_, _) => true
  }
}

// The index of the finish among the places.
pub fn Route.last(self) -> Size { @legs.size }

pub fn Route.start_km(self) -> Km { @places[0].km }

pub fn Route.finish_km(self) -> Km { @places[@last()].km }

pub fn Route.length(self) -> Km { @finish_km() - @start_km() }

fn reversed_phrase(phrase: Phrase) -> Phrase {
  match phrase {
    :words(text) => :words(text)
    :side(side) => :side(side.opposite)
    :journey(origin, goal) => :journey(goal, origin)
  }
}

fn reversed_remark(remark: Remark) -> Remark { remark.map(reversed_phrase) }

fn reversed_turn(turn: Turn) -> Turn {
  match turn {
    :straight => :straight
    :bend(bend, side) => :bend(bend, side.opposite)
  }
}

fn Item.reversed(self) -> Item {
  match self {
    :phrase(phrase) => :phrase(reversed_phrase(phrase))
    :distance => :distance
    :terminus => :terminus
    :junction(turn) => :junction(reversed_turn(turn))
    :boundary(stretch) => :boundary(stretch)
    :water(side, remark) => :water(side?.opposite, reversed_remark(remark))
  }
}

fn Place.reversed(self, finish_km: Km) -> Place {
  require @km <= finish_km

  Place { km: finish_km - @km, items: @items.map(item => item.reversed()) }
}

fn Leg.reversed(self) -> Leg { Leg { road: @road, remarks: @remarks.map(reversed_remark) } }

fn reversed_kind(kind: Kind) -> Kind {
  match kind {
    :climb => :descent
    :descent => :climb
    :other(name) => :other(name)
  }
}

fn Stretch.reversed(self, finish: Size) -> Stretch {
  require @last <= finish

  Stretch {
    kind: reversed_kind(@kind),
    first: finish - @last,
    last: finish - @first,
    warning: reversed_remark(@warning),
  }
}

pub fn Route.reversed(self) -> Route {
  claim never panics
  claim result.start_km() == 0 and result.length() == @length()
  claim result.places.size == @places.size
  claim every i, place in @places { result.places[@last() - i].km == @finish_km() - place.km }

  Route {
    preface: @preface.map(reversed_remark),
    places: @places.reversed().map(place => place.reversed(@finish_km())),
    legs: @legs.reversed().map(leg => leg.reversed()),
    stretches: @stretches.map(stretch => stretch.reversed(@last())),
    postscript: @postscript.map(reversed_remark),
  }
}
