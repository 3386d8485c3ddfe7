// Tells a route as paragraphs of words and marks.
import ./marks { Part, Remark }
import ./route { Item, Route }

// What an item at this place says to a rider of this route.
pub fn part_for(route: Route, place: Size, item: Item) -> Part {
  require place < route.places.size

  match item {
    :phrase(phrase) => :phrase(phrase)
    :distance => :at(route.places[place].km)
    :terminus => if place == 0 { :start(route.legs[0].road) } else { :finish }
    :junction(turn) => :junction(turn, route.legs[place].road)
    :water(side, remark) => :water(side, remark)
    :boundary(index) => {
      stretch = route.stretches[index]
      if place == stretch.first {
        :begins(stretch.kind, stretch.warning)
      } else {
        :ends(stretch.kind)
      }
    }
  }
}

fn remark_parts(remark: Remark) -> List<Part> { remark.map(phrase => Part.phrase(phrase)) }

pub fn paragraphs(route: Route) -> List<List<Part>> {
  var told = route.preface.map(remark_parts)
  for index, place in route.places {
    told.push(place.items.map(item => part_for(route, index, item)))
    if route.legs.get(index) is some(leg) { told.append(leg.remarks.map(remark_parts)) }
  }

  told + route.postscript.map(remark_parts)
}
