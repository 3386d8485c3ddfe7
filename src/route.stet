// A route, and what it is to ride it the other way.
import ./marks { Km, Phrase, Road, Turn }

// Free text, such as a paragraph with no distance in it.
pub type Remark = List<Phrase>

// What a place's paragraph holds, in the order that it was written.
pub type Item =
  | phrase(Phrase)
  | distance
  | terminus  // the start or the finish
  | junction(Turn)

pub data Place { km: Km, items: List<Item> }

// The ground between one place and the next. A road's name is kept here and not at a junction,
// since which junction enters it depends on the direction.
pub data Leg { road: Road, remarks: List<Remark> }

// Leg i leads from place i to place i + 1.
pub data Route {
  preface: List<Remark>,
  places: List<Place>,
  legs: List<Leg>,
  postscript: List<Remark>,
} where legs.size >= 1 and places.size == legs.size + 1 and is_in_order(places)

fn is_in_order(places: [Place]) -> Bool {
  places.size > 0
    and places[0].km == 0
    and (every i in 1..places.size { places[i - 1].km <= places[i].km })
    and (places.all(place => place.km <= places[places.size - 1].km))
}

// The index of the finish among the places.
pub fn Route.last(self) -> Size { @legs.size }

pub fn Route.length(self) -> Km { @places[@last()].km }

fn reversed_phrase(phrase: Phrase) -> Phrase {
  match phrase {
    :words(text) => :words(text)
    :side(side) => :side(side.opposite)
    :journey(origin, goal) => :journey(goal, origin)
  }
}

fn reversed_remark(remark: Remark) -> Remark { remark.map(reversed_phrase) }

fn reversed_turn(turn: Turn) -> Turn {
  match turn {
    :straight => :straight
    :bend(bend, side) => :bend(bend, side.opposite)
  }
}

fn Item.reversed(self) -> Item {
  match self {
    :phrase(phrase) => :phrase(reversed_phrase(phrase))
    :distance => :distance
    :terminus => :terminus
    :junction(turn) => :junction(reversed_turn(turn))
  }
}

fn Place.reversed(self, length: Km) -> Place {
  require @km <= length

  Place { km: length - @km, items: @items.map(item => item.reversed()) }
}

fn Leg.reversed(self) -> Leg { Leg { road: @road, remarks: @remarks.map(reversed_remark) } }

pub fn Route.reversed(self) -> Route {
  claim result.length() == @length()
  claim result.places.size == @places.size
  claim every i, place in @places { result.places[@last() - i].km == @length() - place.km }

  Route {
    preface: @preface.map(reversed_remark),
    places: @places.reversed().map(place => place.reversed(@length())),
    legs: @legs.reversed().map(leg => leg.reversed()),
    postscript: @postscript.map(reversed_remark),
  }
}
