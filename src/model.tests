// Makes up a landscape, and has two riders describe it, one from each end. Each rider's notes must
// reverse into the other's. The riders share no code with the program.
import ./marks { Distance }
import ./notes

// Distances are counted in posts, so that gaps often tie and still need all three decimals.
const metres_per_post = 625

type Step = Int where 0 <= it <= 4
type RemarkCount = Int where 0 <= it <= 3
type ListedGaps = Int where 1 <= it <= 12
type Carry = Int where 0 <= it <= 8  // in posts
type MarkCount = Int where 0 <= it <= 4
type Surface = same | tarmac | gravel
type Slope = same | flat | rising | falling  // as it's ridden eastward
type Verge = northern | southern
type Angle = gentle | square | hairpin
type Fork = crossing | corner(Angle, Verge)  // the verge that an eastbound rider turns to

data Well { verge: Verge?, is_described: Bool, is_doubtful: Bool }

// What a rider may write among the marks for a spot's stretches.
table Aside   | text: Str            | has_words: Bool {
  nothing     | ""                   | false
  sentence    | " Deep ruts."        | true
  next_line   | "\n[[ямы]]"          | true
  digit       | " (7)"               | true
  other_digit | " ٣"                 | true
  punctuation | " … [[!]]"           | false
  mark        | " [from Osh to Osh]" | false
}

// How a writer may speak of their start or their finish.
table Wording | start: Str   | finish: Str {
  plain       | "the start"  | "the finish"
  bare        | "start"      | "finish"
  capitalized | "Start"      | "Finish"
  shouted     | "THE  START" | "THE  FINISH"
}

// A named village, or a point anywhere on the road, which needn't be near a spot. An end of the
// road that has no wording is given by its distance.
type Landmark = village(u8) | point(u8) | western_end(Wording?) | eastern_end(Wording?)

// An eastbound rider names the first landmark first, though it may lie to the east of the second.
type Span = (Landmark, Landmark)?

// A place, and the ground to the east of it.
data Spot {
  posts: Step,
  is_counted_on: Bool,  // a writer gives its distance from the spot before
  fork: Fork?,
  is_road_named: Bool,
  well: Well?,
  second_well: Well?,
  surface: Surface,
  slope: Slope,
  has_warnings: Bool,  // for the stretches that have their western end here
  aside: Aside,
  marks_before_aside: MarkCount,
  remarks: RemarkCount,
  span: Span,  // mentioned in all the free text that belongs to this spot
}

fn Spot.has_sure_water(self) -> Bool {
  @well is some(well) and (not well.is_doubtful or @second_well?.is_doubtful == false)
}

fn Spot.is_doubtful(self) -> Bool { @well is not none and not @has_sure_water() }

// A piece of road between two spots. A stretch is known by the spot at its western end.
data Ground { road: Text?, gravel: Int?, hill: (Int, Slope)? }

fn grounds(spots: [Spot]) -> List<Ground> {
  var all = List<Ground>(), ground = Ground { road: none, gravel: none, hill: none }
  for i, spot in spots[..spots.size - 1] {
    if i == 0 or spot.fork is not none {
      ground.road = if spot.is_road_named { "road {i}" } else { none }
    }

    if spot.surface is :tarmac { ground.gravel = none }
    if spot.surface is :gravel and ground.gravel is none { ground.gravel = i }
    if spot.slope is :flat { ground.hill = none }
    if spot.slope is :rising | :falling and ground.hill?.1 != spot.slope {
      ground.hill = (i, spot.slope)
    }

    all.push(ground)
  }

  all
}

fn hand(verge: Verge, is_eastbound: Bool) -> Str {
  if (verge is :northern) == is_eastbound { "left" } else { "right" }
}

fn km(posts: Int) -> Text {
  metres = posts * metres_per_post
  var said = "{metres / 1000}.{(metres % 1000).zero_pad(3)}"
  while said.ends_with("0") { _ = said.pop() }
  said.trim_suffix(".")
}

// The odometer is what it shows at the rider's start. It and the length are in posts.
data Rider { is_eastbound: Bool, is_writer: Bool, odometer: Int, length: Int }

fn Rider.terminus(self, is_western: Bool, wording: Wording) -> Str {
  used: Wording = if @is_writer { wording } else { :plain }
  if is_western == @is_eastbound { used.start } else { used.finish }
}

// From the rider's start. Nobody knows where a village is.
fn Rider.posts_to(self, landmark: Landmark) -> Int? {
  from_west = match landmark {
    :village(_) => return none
    :point(n) => Int(n) % (@length + 1)
    :western_end(_) => 0
    :eastern_end(_) => @length
  }

  if @is_eastbound { from_west } else { @length - from_west }
}

fn Rider.name_for(self, landmark: Landmark) -> Text {
  match landmark {
    :village(id) => "village V{id}"
    :western_end(some(wording)) => @terminus(true, wording)
    :eastern_end(some(wording)) => @terminus(false, wording)
    else =>
      "km {km(@odometer + (@posts_to(landmark) else panic("only a village has no distance")))}"
  }
}

fn Rider.mention(self, span: Span) -> Text {
  (one, other) = span else return ""
  (from, to) = if @is_eastbound { (one, other) } else { (other, one) }
  " [from {@name_for(from)} to {@name_for(to)}]"
}

fn Rider.turn_at(self, fork: Fork) -> Text {
  match fork {
    :crossing => "go straight"
    :corner(:gentle, verge) => "bear {hand(verge, @is_eastbound)}"
    :corner(:square, verge) => "turn {hand(verge, @is_eastbound)}"
    :corner(:hairpin, verge) => "turn sharp {hand(verge, @is_eastbound)}"
  }
}

fn Rider.water_mark(self, well: Well, description: Str) -> Text {
  side = if well.verge is some(verge) { " on the {hand(verge, @is_eastbound)}" } else { "" }
  maybe = if well.is_doubtful { "maybe " } else { "" }
  " [{maybe}water{side}{if well.is_described { ": {description}" } else { "" }}]"
}

// Both riders give a spot's remarks in the same order.
fn Rider.remarks(self, spot: Spot, subject: Str) -> Text {
  side = hand(:northern, @is_eastbound)
  List.filled_by(spot.remarks, n => "{subject}.{n}, [{side}]{@mention(spot.span)}.\n\n").join("")
}

fn Rider.warning(self, spot: Spot, danger: Str) -> Text {
  if spot.has_warnings { ": {danger}{@mention(spot.span)}" } else { "" }
}

// Gravel has no slope.
data Stretch { west: Int, slope: Slope? }

fn stretches_on(ground: Ground?) -> List<Stretch> {
  var found = List<Stretch>()
  if ground?.gravel is some(west) { found.push(Stretch { west, slope: none }) }
  if ground?.hill is some((west, slope)) { found.push(Stretch { west, slope }) }
  found
}

// Those that have an end at this spot, in the order that both riders mark them.
fn stretches_at(all: [Ground], i: Int) -> List<Stretch> {
  (west, east) = (stretches_on(all.get(i - 1)), stretches_on(all.get(i)))
  (west + east).filter(stretch => west.has(stretch) != east.has(stretch))
}

fn Rider.enters(self, stretch: Stretch, i: Int) -> Bool { (stretch.west == i) == @is_eastbound }

fn Rider.kind_of(self, stretch: Stretch) -> Str {
  slope = stretch.slope else return "gravel"
  if (slope is :rising) == @is_eastbound { "climb" } else { "descent" }
}

fn Rider.stretch_marks(self, spots: [Spot], all: [Ground], i: Int) -> Text {
  var said = stretches_at(all, i).map(stretch => {
    danger = if stretch.slope is none { "ruts" } else { "hill" }
    warning = @warning(spots[stretch.west], "{danger} {stretch.west}")
    " [{@kind_of(stretch)} {if @enters(stretch, i) { "begins{warning}" } else { "ends" }}]"
  })

  said.insert(min(spots[i].marks_before_aside, said.size), spots[i].aside.text)
  said.join("")
}

// The other rider entered each of these stretches at its far end, and may have said something
// there.
fn Rider.trailing_words(self, spots: [Spot], all: [Ground], i: Int) -> Text {
  var said = ""
  for stretch in stretches_at(all, i) {
    if not @enters(stretch, i) or spots[stretch.west].has_warnings { continue }
    for j, far in spots {
      is_before_aside = stretches_at(all, j).first_items(far.marks_before_aside).has(stretch)
      if j == i or not is_before_aside or not far.aside.has_words { continue }
      from_west = spots[..j].sum(spot => Int(spot.posts))
      posts = if @is_eastbound { from_west } else { @length - from_west }
      said.add("\n%% Check, may be about this {@kind_of(stretch)}: the words at km {km(posts)}")
    }
  }

  said
}

// The rider is about to ride `leg` posts from this spot. They read on through their notes for any
// span that they'd come to on the way, and wouldn't read of until later.
fn Rider.late_marks(self, spots: [Spot], all: [Ground], i: Int, covered: Int, leg: Int) -> Text {
  step = if @is_eastbound { 1 } else { -1 }
  var lines = List<Text>(), at = i, posts = covered
  while spots.get(at + step) is some(next) {
    posts += spots[min(at, at + step)].posts
    at += step
    var spans: List<(Span, Str)> = [(next.span, "at")]
    for stretch in stretches_at(all, at) {
      west = spots[stretch.west]
      if @enters(stretch, at) and west.has_warnings { spans.push((west.span, "at")) }
    }

    below = spots[if spots.get(at + step) is none { spots.size - 1 } else { min(at, at + step) }]
    if below.remarks > 0 { spans.push((below.span, "below")) }
    for (span, word) in spans {
      (one, other) = span else continue
      first = [one, other].filter_map(landmark => @posts_to(landmark)).min() else continue
      if covered <= first < covered + leg {
        lines.push_unique(
          "\n%% Check, may apply from km {km(first)}: the words {word} km {km(posts)}"
        )
      }
    }
  }

  lines.join("")
}

// The rider looks ahead from this spot, a leg at a time, as far as the next water or the finish.
fn Rider.fill_up(self, spots: [Spot], all: [Ground], i: Int, covered: Int, carry: Int) -> Text {
  step = if @is_eastbound { 1 } else { -1 }
  if spots.get(i - step) is not none and not spots[i].has_sure_water() { return "" }
  var at = i, posts = 0, kinds = List<Text>()  // a kind is listed once for each post
  var doubtful = Set<Int>()
  while spots.get(at + step) is some(next) {
    leg = min(at, at + step)
    for _ in 0..spots[leg].posts {
      posts += 1
      for stretch in stretches_on(all[leg]) { kinds.push(@kind_of(stretch)) }
    }

    at += step
    if next.has_sure_water() { break }
    if next.is_doubtful() { doubtful.add(posts) }
  }

  if posts <= carry { return "" }
  advice = if spots[i].has_sure_water() { "Fill up" } else { "Start full" }
  goal = if spots[at].has_sure_water() { "water" } else { "the finish" }
  var said = "\n%% {advice}: {km(posts)} km to {goal} at km {km(covered + posts)}"
  for size in reverse 1..=posts {
    for name in ["climb", "descent", "gravel"] {
      if kinds.count(kind => kind == name) == size {
        said.add("\n%%   {km(size)} km of it is {name}")
      }
    }
  }

  for post in 1..posts {
    if doubtful.has(post) { said.add("\n%%   maybe water at km {km(covered + post)}") }
  }

  said
}

// Each stop is its distance and what's there.
fn summary(stops: [(Int, Str)], doubtful: Int, gap_count: Int, carry: Carry?) -> Text {
  length = stops[stops.size - 1].0
  waters = stops.count(stop => stop.1 == "water")
  var said =
    "%% Reversed route: {km(length)} km, {waters} water stop{if waters == 1 { "" } else { "s" }}"
  said.add(if doubtful > 0 { ", {doubtful} doubtful.\n" } else { ".\n" })
  var listed = 0
  if length > 0 { said.add("%% Longest gaps without water:\n") }
  for size in reverse 1..=length {
    for i in 1..stops.size {
      (from, to) = (stops[i - 1], stops[i])
      if to.0 - from.0 != size or listed == gap_count { continue }
      said.add("%%   {km(size)} km, from {from.1} at km {km(from.0)} to {to.1} at km {km(to.0)}\n")
      listed += 1
    }
  }

  if carry is some(posts) {
    lengths = List.filled_by(stops.size - 1, i => stops[i + 1].0 - stops[i].0)
    said.add("%% Gaps longer than {km(posts)} km: {lengths.count(size => size > posts)}\n")
  }

  said
}

// A writer has habits that the program doesn't copy: any odometer, and distances such as [+3 km].
type Style = written(odometer: Int) | printed

fn ridden(spots: [Spot], is_eastbound: Bool, style: Style, gap_count: Int, carry: Carry?) -> Text {
  odometer = if style is :written(reading) { reading } else { 0 }
  all = grounds(spots)
  length = spots[..spots.size - 1].sum(spot => Int(spot.posts))
  rider = Rider { is_eastbound, is_writer: style is :written(_), odometer, length }
  var said = rider.remarks(spots[0], "Title"), stops = List<(Int, Str)>()
  var covered = 0, latest_leg = 0
  for step in 0..spots.size {
    i = if is_eastbound { step } else { spots.size - 1 - step }
    spot = spots[i]
    (west, east) = (all.get(i - 1), all.get(i))
    ahead = if is_eastbound { east } else { west }
    span = rider.mention(spot.span)
    is_counted_on = style is :written(_) and spot.is_counted_on and step > 0
    distance = if is_counted_on { "+{km(latest_leg)} km" } else { "km {km(odometer + covered)}" }
    said.add("[{distance}] Spot {i}{span}.")
    if ahead is none {
      said.add(" [finish]")
    } else if step == 0 {
      said.add(if ahead?.road is some(road) { " [start on {road}]" } else { " [start]" })
    } else if spot.fork is some(fork) {
      onto = if ahead?.road is some(road) { " onto {road}" } else { "" }
      said.add(" [{rider.turn_at(fork)}{onto}]")
    }

    if spot.well is some(well) {
      said.add(rider.water_mark(well, "well {i}{span}"))
      if spot.second_well is some(tap) { said.add(rider.water_mark(tap, "tap {i}")) }
    }

    if spot.has_sure_water() {
      stops.push((covered, "water"))
    } else if step == 0 or ahead is none {
      stops.push((covered, if step == 0 { "the start" } else { "the finish" }))
    }

    said.add(rider.stretch_marks(spots, all, i))
    leg = if is_eastbound { i } else { i - 1 }
    if style is :printed {
      said.add(rider.trailing_words(spots, all, i))
      if ahead is not none {
        said.add(rider.late_marks(spots, all, i, covered, spots[leg].posts))
      }
    }

    if carry is some(posts) { said.add(rider.fill_up(spots, all, i, covered, posts)) }
    said.add("\n\n")
    if ahead is none { break }

    said.add(rider.remarks(spots[leg], "Lake {leg}"))
    latest_leg = spots[leg].posts
    covered += latest_leg
  }

  said.add(rider.remarks(spots[spots.size - 1], "Good luck"))
  said + summary(stops, spots.count(spot => spot.is_doubtful()), gap_count, carry)
}

test "each rider's notes reverse into the other's" (
  west: Spot,
  between: List<Spot>,
  east: Spot,
  odometer: u8,
  gap_count: ListedGaps,
  writers_carry: Carry?,
  carry: Carry?,
) {
  spots = [west] + between + [east]
  style: Style = each(:written(0), :written(odometer), :printed)
  carry_km = carry.map(posts => Distance.units(posts * metres_per_post))
  for is_eastbound in [true, false] {
    expect notes.reversed(ridden(spots, is_eastbound, style, 3, writers_carry), gap_count, carry_km)
      == ridden(spots, not is_eastbound, :printed, gap_count, carry)
  }
}
