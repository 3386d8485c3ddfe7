// What the program adds below the notes: the route's length and its longest gaps without water.
import ./gaps { GapCount }
import ./marks { km_text }
import ./route { Route }

fn gap_end(route: Route, index: Size) -> Text {
  place = route.places[index]
  what = if place.has_water() { "water" } else if index == 0 { "the start" } else { "the finish" }
  "{what} at km {km_text(place.km)}"
}

pub fn lines(route: Route, gap_count: GapCount) -> List<Text> {
  stops = route.places.count(place => place.has_water()).with_noun("water stop", "water stops")
  var said: List<Text> = ["Reversed route: {km_text(route.length())} km, {stops}."]
  longest = gaps.longest(route, gap_count)
  if not longest.is_empty() { said.push("Longest gaps without water:") }
  for gap in longest {
    ends = "from {gap_end(route, gap.first)} to {gap_end(route, gap.last)}"
    said.push("  {km_text(gap.length)} km, {ends}")
  }

  said
}
