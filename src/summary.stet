// What the program adds below the notes: the route's length and its longest gaps without water.
import ./added { GapEnd }
import ./gaps { GapCount }
import ./marks { Km }
import ./route { Place, Route }

fn gap_end(place: Place) -> GapEnd { GapEnd { km: place.km, has_water: place.has_water() } }

pub fn lines(route: Route, gap_count: GapCount, carry: Km?) -> List<added.Line> {
  stops = route.places.count(place => place.has_water())
  doubtful = route.places.count(place => place.is_doubtful())
  var said: List<added.Line> = [:totals(route.length(), stops, doubtful)]
  longest = gaps.longest(route, gap_count)
  if not longest.is_empty() { said.push(:gaps_heading) }
  for gap in longest {
    said.push(:gap(gap.length, gap_end(route.places[gap.first]), gap_end(route.places[gap.last])))
  }

  if carry is some(km) { said.push(:long_gaps(km, gaps.longer_than(route, km).size)) }

  said
}
