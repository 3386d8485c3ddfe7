// Where a gap is longer than the rider's bottles last, they're told so at the place where it
// begins.
import ./added
import ./gaps
import ./marks { Km }
import ./route { Route }

// Returns the lines for each place where such a gap begins, by the place's index.
pub fn by_place(route: Route, carry: Km) -> Map<Size, List<added.Line>> {
  var found = Map<Size, List<added.Line>>()
  for gap in gaps.longer_than(route, carry) {
    (from, to) = (route.places[gap.first], route.places[gap.last])
    end = added.GapEnd { km: to.km, has_water: to.has_water() }
    found[gap.first] = [:fill_up(from.has_water(), gap.length, end)]
  }

  found
}
