// How a reader finds the way around notes, whether a rider wrote them or the program did. Claims
// use these terms and the code doesn't, so that one slip can't change both.
import ../marks { End, Kind, Part, Remark, Road }

pub spec fn is_distance(part: Part) -> Bool { part is :at(_) | :further(_) }

pub spec fn is_place(parts: [Part]) -> Bool {
  any part in parts { is_distance(part) }
}

pub spec fn places_in(notes: [List<Part>]) -> List<List<Part>> {
  notes.filter(parts => is_place(parts))
}

// The other paragraphs that have just this many places above them, in order.
pub spec fn remarks_in(notes: [List<Part>], places_above: Int) -> List<List<Part>> {
  claim if places_above > places_in(notes).size { result.size == 0 }
  claim every parts in result { notes.has(parts) }

  last = notes.last() else return []
  above = notes[..notes.size - 1]
  is_among_them = not is_place(last) and places_in(above).size == places_above
  remarks_in(above, places_above) + if is_among_them { [last] } else { [] }
}

// How far along the place with this index is, as the notes count it.
pub spec fn metres_at(places: [List<Part>], place: Int) -> Int {
  decreases place + 1

  if not (0 <= place < places.size) { return 0 }
  position = places[place].find_where(part => is_distance(part)) else return 0
  match places[place][position] {
    :at(km) => km.units
    :further(step) => metres_at(places, place - 1) + step.units
    else => 0
  }
}

// How far along an end of a from-to mark is, as the notes count it. It's none for a name.
pub spec fn metres_to(places: [List<Part>], end: End) -> Int? {
  match end {
    :named(_) => none
    :at(km) => km.units
    :start => metres_at(places, 0)
    :finish => metres_at(places, places.size - 1)
  }
}

// The road by which the rider leaves this place, which is the latest that a start or a turn
// entered.
pub spec fn road_from(places: [List<Part>], place: Int) -> Road {
  decreases place + 1

  if not (0 <= place < places.size) { return none }
  match places[place].first_where(part => part is :start(_) | :junction(_, _)) {
    some(:start(road)) | some(:junction(_, road)) => road
    else => road_from(places, place - 1)
  }
}

pub spec fn is_beginning(part: Part, kind: Kind) -> Bool { part is :begins(its, _) and its == kind }

// The warning for the stretch of this kind that the rider is on when leaving this place, which may
// be empty. It's none if they aren't on one.
pub spec fn warning_from(places: [List<Part>], place: Int, kind: Kind) -> Remark? {
  decreases place + 1

  if not (0 <= place < places.size) { return none }
  if places[place].first_where(part => is_beginning(part, kind)) is some(:begins(_, warning)) {
    return warning
  }

  if places[place].has(:ends(kind)) { none } else { warning_from(places, place - 1, kind) }
}

pub spec fn spells(parts: [Part], remark: Remark) -> Bool {
  parts.size == remark.size and every i in 0..parts.size { parts[i] == :phrase(remark[i]) }
}

pub spec fn all_spell(notes: [List<Part>], remarks: [Remark]) -> Bool {
  notes.size == remarks.size and every i in 0..notes.size { spells(notes[i], remarks[i]) }
}

pub proof fn adding_a_place(notes: [List<Part>], place: List<Part>) {
  require is_place(place)

  claim places_in(notes + [place]) == places_in(notes) + [place]
  claim every n: Int { remarks_in(notes + [place], n) == remarks_in(notes, n) }
}

pub proof fn next_paragraph(notes: [List<Part>], at: Int) {
  require 0 <= at < notes.size

  spec above = places_in(notes[..at]).size
  claim places_in(notes[..at + 1]).size == above + if is_place(notes[at]) { 1 } else { 0 }
  claim if is_place(notes[at]) {
    above < places_in(notes).size and places_in(notes)[above] == notes[at]
  }

  claim every n: Int {
    remarks_in(notes[..at + 1], n)
      == remarks_in(notes[..at], n)
        + if n == above and not is_place(notes[at]) { [notes[at]] } else { [] }
  }
}

pub proof fn adding_remarks(notes: [List<Part>], more: [List<Part>]) {
  require every parts in more { not is_place(parts) }

  claim places_in(notes + more) == places_in(notes)
  claim every n: Int {
    remarks_in(notes + more, n)
      == remarks_in(notes, n) + if n == places_in(notes).size { more } else { [] }
  }

  if more.size > 0 { adding_remarks(notes, more[..more.size - 1]) }
}
