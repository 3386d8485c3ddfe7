// Builds a route from paragraphs, and refuses marks that don't describe one.
import ./marks { Km, Mistake, Part, Road, km_text }
import ./prose { Paragraph }
import ./route { Item, Leg, Place, Remark, Route }

// The route as far as it has been read.
type Survey {
  preface: List<Remark> = [],
  places: List<Place> = [],
  legs: List<Leg> = [],
  remarks: List<Remark> = [],  // those since the latest place
  origin: Km = 0,              // the first place's distance as it was written, which needn't be 0
  reached: Km = 0,             // the same for the latest place
  latest_line: Int = 1,        // where that place's paragraph begins
  road: Road = none,
  is_finished: Bool = false,
}

// Returns the distance that a paragraph gives, or none if it's only a remark.
fn Survey.distance_of(self, paragraph: Paragraph) -> Km? {
  line = paragraph.line
  var found: Km? = none
  for part in paragraph.parts {
    km = match part {
      :at(written) => written
      :further(step) => @further(step, line)
      else => continue
    }

    if found is not none {
      fail Mistake { line, message: "two distances in one paragraph. Give each place its own" }
    }

    if km < @reached {
      fail Mistake { line, message: "km {km_text(km)} comes after km {km_text(@reached)}" }
    }

    found = km
  }

  found
}

fn Survey.further(self, step: Km, line: Int) -> Km {
  if @places.is_empty() {
    fail Mistake { line, message: "there's no earlier place to count from. Begin with [km 0]" }
  }

  @reached.checked_add(step) else fail Mistake { line, message: "the distance is too large" }
}

// The first place is the start and the last is the finish, and any other may be one junction. Two
// in a paragraph would have to change order, and would leave their landmarks behind.
fn Survey.check_junctions(self, paragraph: Paragraph) {
  line = paragraph.line
  if @is_finished {
    fail Mistake { line, message: "this place comes after the [finish]" }
  }

  if paragraph.parts.any(part => part is :start(_)) != @places.is_empty() {
    fail Mistake {
      line,
      message: "the first place, and no other, needs [start] or [start on ROAD]",
    }
  }

  if paragraph.parts.count(part => part is :start(_) | :junction(_, _) | :finish) > 1 {
    fail Mistake {
      line,
      message: "a paragraph has room for one start, turn or finish. Give each its own distance",
    }
  }
}

// Takes note of what a part says about the way ahead, and returns what stays at its place.
fn Survey.follow(edit self, part: Part) -> Item {
  match part {
    :phrase(phrase) => :phrase(phrase)
    :at(_) | :further(_) => :distance
    :start(road) => {
      @road = road
      :terminus
    }
    :junction(turn, road) => {
      @road = road
      :junction(turn)
    }
    :finish => {
      @is_finished = true
      :terminus
    }
  }
}

fn Survey.add_place(edit self, paragraph: Paragraph, km: Km) {
  @check_junctions(paragraph)
  remarks = replace(edit @remarks, [])
  if @places.is_empty() {
    @preface = remarks
    @origin = km
  } else {
    @legs.push(Leg { road: @road, remarks })
  }

  var items = List<Item>()
  for part in paragraph.parts { items.push(@follow(part)) }
  @places.push(Place { km: km - @origin, items })
  @reached = km
  @latest_line = paragraph.line
}

fn remark_in(paragraph: Paragraph) -> Remark {
  var remark: Remark = []
  for part in paragraph.parts {
    :phrase(phrase) = part else fail Mistake {
      line: paragraph.line,
      message: "{part.written()} needs a distance such as [km 12] in its paragraph",
    }

    remark.push(phrase)
  }

  remark
}

pub fn route_in(paragraphs: [Paragraph]) -> Route {
  var survey = Survey {}
  for paragraph in paragraphs {
    if survey.distance_of(paragraph) is some(km) {
      survey.add_place(paragraph, km)
    } else {
      survey.remarks.push(remark_in(paragraph))
    }
  }

  if survey.legs.is_empty() {
    fail Mistake {
      line: survey.latest_line,
      message: "a route needs at least two places, each with a distance such as [km 0]",
    }
  }

  if not survey.is_finished {
    fail Mistake { line: survey.latest_line, message: "the last place needs [finish]" }
  }

  Route {
    preface: survey.preface,
    places: survey.places,
    legs: survey.legs,
    postscript: survey.remarks,
  }
}
