// A route, and what it is to ride it the other way.
import ./marks { Km }

// A paragraph with no distance in it.
pub type Remark = Text

// What a place's paragraph holds, in the order that it was written.
pub type Item = words(Text) | distance

pub data Place { km: Km, items: List<Item> }

// The ground between one place and the next.
pub data Leg { remarks: List<Remark> }

// Leg i leads from place i to place i + 1.
pub data Route {
  preface: List<Remark>,
  places: List<Place>,
  legs: List<Leg>,
  postscript: List<Remark>,
} where legs.size >= 1 and places.size == legs.size + 1 and is_in_order(places)

fn is_in_order(places: [Place]) -> Bool {
  places.size > 0
    and places[0].km == 0
    and (every i in 1..places.size { places[i - 1].km <= places[i].km })
    and (places.all(place => place.km <= places[places.size - 1].km))
}

// The index of the finish among the places.
pub fn Route.last(self) -> Size { @legs.size }

pub fn Route.length(self) -> Km { @places[@last()].km }

pub fn Route.reversed(self) -> Route {
  claim result.length() == @length()
  claim result.places.size == @places.size
  claim every i, place in @places { result.places[@last() - i].km == @length() - place.km }

  Route {
    preface: @preface,
    places: @places.reversed().map(place => Place { km: @length() - place.km, items: place.items }),
    legs: @legs.reversed(),
    postscript: @postscript,
  }
}
