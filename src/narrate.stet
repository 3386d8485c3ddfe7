// Tells a route as paragraphs of words and marks.
import ./marks { Part, Remark }
import ./route { Item, Route }
import ./specs/outline { all_spell, places_in, remarks_in }
import ./specs/survey_spec

// What an item at this place says to a rider of this route.
pub fn part_for(route: Route, place: Size, item: Item) -> Part {
  require place < route.places.size

  match item {
    :phrase(phrase) => :phrase(phrase)
    :distance => :at(route.places[place].km)
    :terminus => if place == 0 { :start(route.legs[0].road) } else { :finish }
    :junction(turn) => :junction(turn, route.legs[place].road)
    :water(supply, side, remark) => :water(supply, side, remark)
    :boundary(index) => {
      stretch = route.stretches[index]
      if place == stretch.first {
        :begins(stretch.kind, stretch.warning)
      } else {
        :ends(stretch.kind)
      }
    }
  }
}

fn remark_parts(remark: Remark) -> List<Part> { remark.map(phrase => Part.phrase(phrase)) }

spec fn tells_place(parts: [Part], route: Route, place: Int) -> Bool {
  0 <= place < route.places.size
    and parts.size == route.places[place].items.size
    and every i, item in route.places[place].items { parts[i] == part_for(route, place, item) }
}

// Every place and remark is told once, and in order.
pub spec fn tells(told: [List<Part>], route: Route) -> Bool {
  places_in(told).size == route.places.size
    and (every i, parts in places_in(told) { tells_place(parts, route, i) })
    and survey_spec.has_remarks(route, told)
}

pub fn paragraphs(route: Route) -> List<List<Part>> {
  claim tells(result, route)
  claim never panics

  var told = List<List<Part>>()
  add_remarks(edit told, route.preface)
  for index, place in route.places {
    invariant places_in(told).size == index

    // The places so far have been told, and so have the remarks that follow each of them.
    invariant every i, parts in places_in(told) { tells_place(parts, route, i) }
    invariant all_spell(remarks_in(told, 0), route.preface)
    invariant every i in 0..min(index, route.legs.size) {
      all_spell(remarks_in(told, i + 1), route.legs[i].remarks)
    }

    invariant remarks_in(told, route.places.size).size == 0

    parts = place.items.map(item => part_for(route, index, item))
    proof outline.adding_a_place(told, parts)
    told.push(parts)
    if route.legs.get(index) is some(leg) { add_remarks(edit told, leg.remarks) }
  }

  add_remarks(edit told, route.postscript)
  told
}

fn add_remarks(edit told: List<List<Part>>, remarks: [Remark]) {
  spec above = places_in(old told).size
  claim places_in(told) == places_in(old told)
  claim if remarks_in(old told, above).size == 0 { all_spell(remarks_in(told, above), remarks) }
  claim every n: Int { n == above or remarks_in(told, n) == remarks_in(old told, n) }

  more = remarks.map(remark_parts)
  proof outline.adding_remarks(told, more)
  told.append(more)
}

// For each of the paragraphs, the index of the place that it tells, or none if it's a remark.
pub fn place_indexes(told: [List<Part>]) -> List<Size?> {
  places = List.filled_by(told.size, at => at).filter(at => told[at].any(part => part is :at(_)))
  var indexes = List<Size?>.filled(told.size, none)
  for index, at in places { indexes[at] = index }
  indexes
}
