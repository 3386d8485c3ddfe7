// Specifies src/late_marks.stet: when a from-to mark is late, and where the rider must be pointed
// to it. This is worded apart from the code, so keep it from calling the code's helpers, such as
// `Part.from_to_marks`.
//
// `told` is the rider's paragraphs, and `printed` is the places among them.
import ../added { LateMark, LinesByPlace }
import ../marks { Part, Phrase }
import ./outline { is_place, metres_at, metres_to, places_in }

pub spec fn holds(part: Part, phrase: Phrase) -> Bool {
  match part {
    :phrase(its) => its == phrase
    :begins(_, remark) | :water(_, _, remark) => remark.has(phrase)
    :at(_) | :further(_) | :start(_) | :junction(_, _) | :finish | :ends(_) => false
  }
}

pub spec fn names(printed: [List<Part>], phrase: Phrase, metres: Int) -> Bool {
  phrase is :from_to(origin, goal)
    and (metres_to(printed, origin) == metres or metres_to(printed, goal) == metres)
}

pub spec fn is_lowest(printed: [List<Part>], phrase: Phrase, metres: Int) -> Bool {
  names(printed, phrase, metres)
    and phrase is :from_to(origin, goal)
    and metres <= (metres_to(printed, origin) else metres)
    and metres <= (metres_to(printed, goal) else metres)
}

// Whether this is the lowest distance of a from-to mark in the paragraph.
pub spec fn has_mark_from(printed: [List<Part>], parts: [Part], metres: Int) -> Bool {
  any part in parts {
    any phrase: Phrase { holds(part, phrase) and is_lowest(printed, phrase, metres) }
  }
}

// The distance of the last place among the first `count` paragraphs, or 0 if there's none.
pub spec fn metres_reached(told: [List<Part>], count: Int) -> Int {
  if not (0 <= count <= told.size) { return 0 }
  metres_at(places_in(told), places_in(told[..count]).size - 1)
}

// Whether the paragraph that has this index has such a mark, and it's late.
pub spec fn is_late(told: [List<Part>], paragraph: Int, mark: LateMark) -> Bool {
  0 <= paragraph < told.size
    and has_mark_from(places_in(told), told[paragraph], mark.from.units)
    and mark.from < mark.words_at
    and mark.words_at.units == metres_reached(told, paragraph + 1)
    and mark.is_below == not is_place(told[paragraph])
}

pub spec fn is_last_place_by(printed: [List<Part>], place: Int, metres: Int) -> Bool {
  0 <= place < printed.size
    and metres_at(printed, place) <= metres
    and every later in place + 1..printed.size { metres_at(printed, later) > metres }
}

pub spec fn is_under(found: LinesByPlace, place: Size, mark: LateMark) -> Bool {
  found.get(place) is some(lines) and lines.has(:late_mark(mark))
}

// No line is of another kind, or is there twice.
pub spec fn are_listed_once(found: LinesByPlace) -> Bool {
  every _, lines in found {
    every j, line in lines {
      line is :late_mark(_) and every i in 0..j { lines[i] != line }
    }
  }
}

// Just the late marks are pointed to, each from its place.
pub spec fn points_out(told: [List<Part>], found: LinesByPlace) -> Bool {
  every place: Size {
    every mark: LateMark {
      is_under(found, place, mark)
        == (is_last_place_by(places_in(told), place, mark.from.units)
          and any paragraph in 0..told.size { is_late(told, paragraph, mark) })
    }
  }
}

// By the time that the rider is this far along, they've come to the paragraph or been pointed to
// it.
pub spec fn is_known_by(
  told: [List<Part>],
  found: LinesByPlace,
  paragraph: Int,
  metres: Int,
) -> Bool {
  words_at = metres_reached(told, paragraph + 1)
  words_at <= metres or any place, lines in found {
    metres_at(places_in(told), place) <= metres and any line in lines {
      line is :late_mark(mark) and mark.from.units <= metres and mark.words_at.units == words_at
    }
  }
}

// The rider never reaches a spot that a from-to mark names without having heard of the mark.
pub spec fn is_all_in_time(told: [List<Part>], found: LinesByPlace) -> Bool {
  every paragraph, parts in told {
    every part in parts {
      every phrase: Phrase {
        every metres: Int {
          if holds(part, phrase) and names(places_in(told), phrase, metres) {
            is_known_by(told, found, paragraph, metres)
          }
        }
      }
    }
  }
}
