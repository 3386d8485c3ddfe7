// Specifies `retold` in src/notes.stet: what the rider's paragraphs must say, given the writer's.
// It's all in terms of the two sets of notes, so it covers reading a route from them, reversing it
// and telling it.
//
// `written` and `printed` are the writer's places and the rider's, without the remarks.
part proofs/reversal

import ../marks { Kind, Part, Remark }
import ../narrate
import ../route { Route }
import ./mirror
import ./outline { metres_at, places_in, remarks_in, road_from, warning_from }
import ./survey_spec

spec fn finish_of(written: [List<Part>]) -> Int { metres_at(written, written.size - 1) }

// Whether `told` is what a part should become, at the writer's place that has this index.
spec fn is_retold(written: [List<Part>], place: Int, part: Part, told: Part) -> Bool {
  finish = finish_of(written)
  arrived_by = road_from(written, place - 1)
  match part {
    :phrase(phrase) => told is :phrase(other) and mirror.is_mirrored_phrase(finish, phrase, other)
    :at(_) | :further(_) => told is :at(km) and metres_at(written, place) + km.units == finish
    :start(_) => told is :finish
    :finish => told is :start(road) and road == arrived_by
    :junction(turn, _) =>
      told is :junction(other, road) and mirror.is_mirrored_turn(turn, other) and road == arrived_by
    :begins(kind, _) => told is :ends(other) and mirror.is_mirrored_kind(kind, other)
    :ends(kind) => told is :begins(other, new_warning)
      and mirror.is_mirrored_kind(kind, other)
      and warning_from(written, place - 1, kind) is some(warning)
      and mirror.is_mirrored(finish, warning, new_warning)
    :water(supply, side, remark) => told is :water(new_supply, new_side, new_remark)
      and new_supply == supply
      and mirror.is_mirrored_side(side, new_side)
      and mirror.is_mirrored(finish, remark, new_remark)
  }
}

spec fn is_place_retold(written: [List<Part>], place: Int, told: [Part]) -> Bool {
  0 <= place < written.size
    and told.size == written[place].size
    and every i, part in written[place] { is_retold(written, place, part, told[i]) }
}

pub spec fn are_places_retold(written: [List<Part>], printed: [List<Part>]) -> Bool {
  printed.size == written.size
    and every i in 0..written.size { is_place_retold(written, i, printed[written.size - 1 - i]) }
}

spec fn is_remark_retold(finish: Int, remark: [Part], told: [Part]) -> Bool {
  told.size == remark.size and every i, part in remark {
    part is :phrase(phrase)
      and told[i] is :phrase(other)
      and mirror.is_mirrored_phrase(finish, phrase, other)
  }
}

spec fn are_remarks_retold(finish: Int, remarks: [List<Part>], told: [List<Part>]) -> Bool {
  told.size == remarks.size
    and every i, remark in remarks { is_remark_retold(finish, remark, told[i]) }
}

// The places come in the opposite order. Remarks stay at the top, at the bottom or between the same
// two places, and keep their order.
pub spec fn is_reversal(notes: [List<Part>], told: [List<Part>]) -> Bool {
  written = places_in(notes)
  finish = finish_of(written)
  count = written.size
  are_places_retold(written, places_in(told))
    and are_remarks_retold(finish, remarks_in(notes, 0), remarks_in(told, 0))
    and are_remarks_retold(finish, remarks_in(notes, count), remarks_in(told, count))
    and every n in 1..count {
      are_remarks_retold(finish, remarks_in(notes, n), remarks_in(told, count - n))
    }
}
