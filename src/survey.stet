// Builds a route from paragraphs, and refuses marks that don't describe one.
part proofs/survey

import ./marks { Kind, Km, Mistake, Part, Remark, Road, km_text }
import ./prose { Paragraph }
import ./route { Item, Leg, Place, Route, Stretch }
import ./specs/outline
import ./specs/survey_spec

// A stretch whose beginning has been read.
data Begun { kind: Kind, first: Size, last: Size?, warning: Remark, line: Int }

// The route as far as it has been read.
type Survey {
  written: ProofOnly<List<List<Part>>>,  // every place's paragraph, including those still to come
  preface: List<Remark> = [],
  places: List<Place> = [],
  legs: List<Leg> = [],
  remarks: List<Remark> = [],  // those since the latest place
  reached: Km = 0,             // the latest place's distance
  latest_line: Int = 1,        // where that place's paragraph begins
  road: Road = none,
  is_finished: Bool = false,
  stretches: List<Begun> = [],
  latest_stretch: Map<Kind, Size> = Map(),  // an index into stretches
}

// Returns the distance that a paragraph gives, or none if it's only a remark.
fn Survey.distance_of(self, paragraph: Paragraph) -> Km? {
  claim if succeeds { (result is not none) == outline.is_place(paragraph.parts) }
  claim if succeeds and result is some(km) { km >= @reached }
  claim if succeeds and result is some(km) and @has_places() and @comes_to(paragraph.parts) {
    survey_spec.has_one_distance(paragraph.parts)
      and km.units == outline.metres_at(@written, @places.size)
  }

  line = paragraph.line
  var found: Km? = none
  for at, part in paragraph.parts {
    invariant paragraph.parts[..at].count(p => outline.is_distance(p))
      == if found is none { 0 } else { 1 }

    km = match part {
      :at(written) => written
      :further(step) => @further(step, line)
      else => continue
    }

    if found is not none {
      fail Mistake { line, message: "two distances in one paragraph. Give each place its own" }
    }

    if km < @reached {
      fail Mistake { line, message: "km {km_text(km)} comes after km {km_text(@reached)}" }
    }

    found = km
  }

  found
}

fn Survey.further(self, step: Km, line: Int) -> Km {
  if @places.is_empty() {
    fail Mistake { line, message: "there's no earlier place to count from. Begin with [km 0]" }
  }

  @reached.checked_add(step) else fail Mistake { line, message: "the distance is too large" }
}

// The first place is the start and the last is the finish, and any other may be one junction. Two
// in a paragraph would have to change order, and would leave their landmarks behind.
fn Survey.check_junctions(self, paragraph: Paragraph) {
  claim if succeeds {
    not @is_finished
      and survey_spec.has_sound_waypoints(
        paragraph.parts,
        @places.is_empty(),
        paragraph.parts.has(:finish),
      )
  }

  line = paragraph.line
  if @is_finished {
    fail Mistake { line, message: "this place comes after the [finish]" }
  }

  if paragraph.parts.any(part => part is :start(_)) != @places.is_empty() {
    fail Mistake {
      line,
      message: "the first place, and no other, needs [start] or [start on ROAD]",
    }
  }

  if paragraph.parts.count(part => part is :start(_) | :junction(_, _) | :finish) > 1 {
    fail Mistake {
      line,
      message: "a paragraph has room for one start, turn or finish. Give each its own distance",
    }
  }
}

// Returns the new stretch's index. If one could begin in the paragraph where its like ends, the
// reversed paragraph would say that it begins and then that it ends.
fn Survey.begin_stretch(edit self, kind: Kind, warning: Remark, line: Int) -> Size {
  proved require @has_stretches() and @comes_upon(:begins(kind, warning))
  claim if succeeds {
    @has_stretches()
      and are_kept(old @stretches, @stretches)
      and is_paired(@stretches, @places.size, :begins(kind, warning), :boundary(result))
  }

  if @latest_stretch.get(kind) is some(index) {
    earlier = @stretches[index]
    last = earlier.last else fail Mistake {
      line,
      message: "the {kind.written()} that began on line {earlier.line} hasn't ended",
    }

    if last == @places.size { fail marked_twice(kind, line) }
  }

  index = @stretches.size
  @latest_stretch[kind] = index
  @stretches.push(Begun { kind, first: @places.size, last: none, warning, line })
  index
}

// Returns the index of the stretch that ends.
fn Survey.end_stretch(edit self, kind: Kind, line: Int) -> Size {
  proved require @has_stretches() and @comes_upon(:ends(kind))
  claim if succeeds {
    @has_stretches()
      and are_kept(old @stretches, @stretches)
      and is_paired(@stretches, @places.size, :ends(kind), :boundary(result))
  }

  if @latest_stretch.get(kind) is some(index) and @stretches[index].last is none {
    if @stretches[index].first == @places.size { fail marked_twice(kind, line) }
    @stretches[index].last = @places.size
    return index
  }

  fail Mistake {
    line,
    message: "[{kind.written()} ends] has no [{kind.written()} begins] before it",
  }
}

fn marked_twice(kind: Kind, line: Int) -> Mistake {
  Mistake {
    line,
    message: "two {kind.written()} marks in one paragraph. Give each its own distance",
  }
}

fn Begun.ended(self) -> Stretch {
  claim if succeeds { @is_ended_as(result) }

  last = @last else fail Mistake { line: @line, message: "the {@kind.written()} never ends" }
  Stretch { kind: @kind, first: @first, last, warning: @warning }
}

// A climb and a descent that share this much ground, by their indexes among the stretches.
data Clash { earlier: Size, later: Size, length: Km }

// No ground is both uphill and downhill. Stretches of one kind follow each other, so the latest to
// begin is the one that reaches furthest.
fn first_clash(places: [Place], stretches: [Stretch]) -> Clash? {
  proved require are_in_order(places, stretches)
  claim if result is none { survey_spec.has_sound_slopes(places, stretches) }
  claim if result is some(clash) { clash.earlier < clash.later < stretches.size }

  var latest = Map<Kind, Size>()
  for later, slope in stretches {
    invariant is_latest(stretches[..later], :climb, latest.get(:climb))
    invariant is_latest(stretches[..later], :descent, latest.get(:descent))

    if slope.kind is :other(_) { continue }
    if latest.get(slope.kind.opposite()) is some(earlier) {
      from = places[slope.first].km
      to = places[min(stretches[earlier].last, slope.last)].km
      if from < to { return Clash { earlier, later, length: to - from } }
    }

    latest[slope.kind] = later
  }

  none
}

fn Survey.mistake_for(self, clash: Clash) -> Mistake {
  (one, other) = (@stretches[clash.later], @stretches[clash.earlier])
  Mistake {
    line: one.line,
    message: "this {one.kind.written()} shares {km_text(clash.length)} km with the "
      + "{other.kind.written()} that began on line {other.line}. End one before the other begins",
  }
}

// Takes note of what a part says about the way ahead, and returns what stays at its place.
fn Survey.follow(edit self, part: Part, line: Int) -> Item {
  proved require @has_stretches() and @comes_upon(part)
  claim if succeeds { survey_spec.is_read_as(part, result) }
  claim if succeeds {
    @has_stretches()
      and are_kept(old @stretches, @stretches)
      and is_paired(@stretches, @places.size, part, result)
  }

  claim @road == if part is :start(road) | :junction(_, road) { road } else { old @road }
  claim @is_finished == (old @is_finished or part is :finish)

  match part {
    :phrase(phrase) => :phrase(phrase)
    :at(_) | :further(_) => :distance
    :start(road) => {
      @road = road
      :terminus
    }
    :junction(turn, road) => {
      @road = road
      :junction(turn)
    }
    :finish => {
      @is_finished = true
      :terminus
    }
    :water(supply, side, remark) => :water(supply, side, remark)
    :begins(kind, warning) => :boundary(@begin_stretch(kind, warning, line))
    :ends(kind) => :boundary(@end_stretch(kind, line))
  }
}

fn Survey.add_place(edit self, paragraph: Paragraph, km: Km) {
  proved require @is_sound() and @comes_to(paragraph.parts)
  proved require survey_spec.has_one_distance(paragraph.parts)
    and km >= @reached
    and km.units == outline.metres_at(@written, @places.size)
  claim if succeeds { @is_sound() and @places.size == (old @places).size + 1 }

  claim if succeeds {
    @remarks.is_empty()
      and if (old @places).is_empty() {
        @preface == old @remarks
      } else {
        @preface == old @preface
          and @legs == old @legs + [Leg { road: old @road, remarks: old @remarks }]
      }
  }

  @check_junctions(paragraph)
  remarks = replace(edit @remarks, [])
  if @places.is_empty() { @preface = remarks } else { @legs.push(Leg { road: @road, remarks }) }

  var items = List<Item>()
  for at, part in paragraph.parts {
    invariant items.size == at
      and every i in 0..at { survey_spec.is_read_as(paragraph.parts[i], items[i]) }
    invariant @has_followed_waypoints(paragraph.parts[..at], old @road)
    invariant @has_stretches() and are_kept(old @stretches, @stretches)
    invariant are_paired(@stretches, @places.size, paragraph.parts, items)

    items.push(@follow(part, paragraph.line))
  }

  @places.push(Place { km, items })
  @reached = km
  @latest_line = paragraph.line
}

fn remark_in(paragraph: Paragraph) -> Remark {
  claim if succeeds { outline.spells(paragraph.parts, result) }

  var remark: Remark = []
  for part in paragraph.parts {
    :phrase(phrase) = part else fail Mistake {
      line: paragraph.line,
      message: "{part.written()} needs a distance such as [km 12] in its paragraph",
    }

    remark.push(phrase)
  }

  remark
}

// A from-to mark may name any part of the route, so this has to wait until the finish is known.
fn check_from_to_marks(paragraph: Paragraph, start_km: Km, finish_km: Km) {
  claim succeeds
    == every part in paragraph.parts { survey_spec.is_within(part, start_km, finish_km) }

  for part in paragraph.parts {
    proof from_to_ends_are_all_found(part, start_km, finish_km)
    for end in part.from_to_ends() {
      if end is :at(km) and not (start_km <= km <= finish_km) {
        extent = "from km {km_text(start_km)} to km {km_text(finish_km)}"
        fail Mistake {
          line: paragraph.line,
          message: "km {km_text(km)} isn't on the route, which runs {extent}",
        }
      }
    }
  }
}

pub fn route_in(paragraphs: [Paragraph]) -> Route {
  spec notes = survey_spec.notes_in(paragraphs)
  claim if succeeds { survey_spec.describes(notes, result) }
  claim never panics

  var survey = Survey { written: proof_only(outline.places_in(notes)) }
  for at, paragraph in paragraphs {
    invariant survey.written == outline.places_in(notes)
    invariant survey.places.size == outline.places_in(notes[..at]).size
    invariant survey.is_sound()
    invariant survey.has_remarks(notes[..at])

    proof outline.next_paragraph(notes, at)
    if survey.distance_of(paragraph) is some(km) {
      survey.add_place(paragraph, km)
    } else {
      survey.remarks.push(remark_in(paragraph))
    }
  }

  if survey.legs.is_empty() {
    fail Mistake {
      line: survey.latest_line,
      message: "a route needs at least two places, each with a distance such as [km 0]",
    }
  }

  if not survey.is_finished {
    fail Mistake { line: survey.latest_line, message: "the last place needs [finish]" }
  }

  stretches = survey.stretches.map(begun => begun.ended())
  prove survey.are_ended_as(stretches)
  if first_clash(survey.places, stretches) is some(clash) { fail survey.mistake_for(clash) }
  for paragraph in paragraphs {
    check_from_to_marks(paragraph, survey.places[0].km, survey.reached)
  }

  proof all_is_on_the_route(survey, notes, stretches)
  Route {
    preface: survey.preface,
    places: survey.places,
    legs: survey.legs,
    stretches,
    postscript: survey.remarks,
  }
}
