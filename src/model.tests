// Makes up a landscape, and has two riders describe it, one from each end. Each rider's notes must
// reverse into the other's. The riders share no code with the program.
import ./notes

type Step = Int where 0 <= it <= 4
type Surface = same | tarmac | gravel
type Slope = same | flat | rising | falling  // as it's ridden eastward
type Verge = northern | southern

// A named village, or a point anywhere on the road, which needn't be near a spot.
type Landmark = village(u8) | point(u8) | western_end | eastern_end

// An eastbound rider names the first landmark first, though it may lie to the east of the second.
type Span = (Landmark, Landmark)?

// A place, and the ground to the east of it.
data Spot {
  half_kms: Step,
  bends_to: Verge?,  // the side that an eastbound rider turns to
  is_road_named: Bool,
  water: Verge?,
  surface: Surface,
  slope: Slope,
  has_remark: Bool,
  span: Span,  // mentioned in all the free text that belongs to this spot
}

// A piece of road between two spots. A stretch is known by the spot at its western end.
data Ground { road: Text?, gravel: Int?, hill: (Int, Slope)? }

fn grounds(spots: [Spot]) -> List<Ground> {
  var all = List<Ground>(), ground = Ground { road: none, gravel: none, hill: none }
  for i, spot in spots[..spots.size - 1] {
    if i == 0 or spot.bends_to is not none {
      ground.road = if spot.is_road_named { "road {i}" } else { none }
    }

    if spot.surface is :tarmac { ground.gravel = none }
    if spot.surface is :gravel and ground.gravel is none { ground.gravel = i }
    if spot.slope is :flat { ground.hill = none }
    if spot.slope is :rising | :falling and ground.hill?.1 != spot.slope {
      ground.hill = (i, spot.slope)
    }

    all.push(ground)
  }

  all
}

fn hand(verge: Verge, is_eastbound: Bool) -> Str {
  if (verge is :northern) == is_eastbound { "left" } else { "right" }
}

fn km(half_kms: Int) -> Text {
  "{half_kms / 2}" + if half_kms % 2 == 1 { ".5" } else { "" }
}

// The odometer is what it shows at the rider's start. It and the length are in half kilometres.
data Rider { is_eastbound: Bool, odometer: Int, length: Int }

fn Rider.name_for(self, landmark: Landmark) -> Text {
  from_west = match landmark {
    :village(id) => return "village {id}"
    :point(n) => Int(n) % (@length + 1)
    :western_end => 0
    :eastern_end => @length
  }

  "km {km(@odometer + if @is_eastbound { from_west } else { @length - from_west })}"
}

fn Rider.mention(self, span: Span) -> Text {
  (one, other) = span else return ""
  (from, to) = if @is_eastbound { (one, other) } else { (other, one) }
  " [from {@name_for(from)} to {@name_for(to)}]"
}

// The marks for the stretches that cover `here` and not `there`.
fn stretch_marks(
  spots: [Spot],
  here: Ground?,
  there: Ground?,
  is_entered: Bool,
  rider: Rider,
) -> Text {
  ground = here else return ""
  var said = ""
  if ground.gravel is some(id) and there?.gravel != id {
    warning = "ruts {id}{rider.mention(spots[id].span)}"
    said.add(if is_entered { " [gravel begins: {warning}]" } else { " [gravel ends]" })
  }

  if ground.hill is some((id, slope)) and there?.hill != ground.hill {
    kind = if (slope is :rising) == rider.is_eastbound { "climb" } else { "descent" }
    warning = "hill {id}{rider.mention(spots[id].span)}"
    said.add(if is_entered { " [{kind} begins: {warning}]" } else { " [{kind} ends]" })
  }

  said
}

// Each stop is its distance and what's there.
fn summary(stops: [(Int, Str)]) -> Text {
  length = stops[stops.size - 1].0
  waters = stops.count(stop => stop.1 == "water")
  var said =
    "%% Reversed route: {km(length)} km, {waters} water stop{if waters == 1 { "" } else { "s" }}.\n"
  var listed = 0
  if length > 0 { said.add("%% Longest gaps without water:\n") }
  for size in reverse 1..=length {
    for i in 1..stops.size {
      (from, to) = (stops[i - 1], stops[i])
      if to.0 - from.0 != size or listed == 3 { continue }
      said.add("%%   {km(size)} km, from {from.1} at km {km(from.0)} to {to.1} at km {km(to.0)}\n")
      listed += 1
    }
  }

  said
}

fn ridden(spots: [Spot], is_eastbound: Bool, odometer: Int) -> Text {
  all = grounds(spots)
  length = spots[..spots.size - 1].sum(spot => Int(spot.half_kms))
  rider = Rider { is_eastbound, odometer, length }
  var said = "Title{rider.mention(spots[0].span)}\n\n", covered = 0, stops = List<(Int, Str)>()
  for step in 0..spots.size {
    i = if is_eastbound { step } else { spots.size - 1 - step }
    spot = spots[i]
    (west, east) = (all.get(i - 1), all.get(i))
    ahead = if is_eastbound { east } else { west }
    span = rider.mention(spot.span)
    said.add("[km {km(odometer + covered)}] Spot {i}{span}.")
    if ahead is none {
      said.add(" [finish]")
    } else if step == 0 {
      said.add(if ahead?.road is some(road) { " [start on {road}]" } else { " [start]" })
    } else if spot.bends_to is some(verge) {
      onto = if ahead?.road is some(road) { " onto {road}" } else { "" }
      said.add(" [turn {hand(verge, is_eastbound)}{onto}]")
    }

    if spot.water is some(verge) {
      said.add(" [water on the {hand(verge, is_eastbound)}: well {i}{span}]")
      stops.push((covered, "water"))
    } else if step == 0 or ahead is none {
      stops.push((covered, if step == 0 { "the start" } else { "the finish" }))
    }

    said.add(stretch_marks(spots, west, east, not is_eastbound, rider))
    said.add(stretch_marks(spots, east, west, is_eastbound, rider))
    said.add("\n\n")
    if ahead is none { break }

    leg = if is_eastbound { i } else { i - 1 }
    if spots[leg].has_remark {
      said.add("Lake {leg}, [{hand(:northern, is_eastbound)}]{rider.mention(spots[leg].span)}.\n\n")
    }

    covered += spots[leg].half_kms
  }

  said + "Good luck{rider.mention(spots[spots.size - 1].span)}\n\n" + summary(stops)
}

test "each rider's notes reverse into the other's" (
  west: Spot,
  between: List<Spot>,
  east: Spot,
  odometer: u8,
) {
  spots = [west] + between + [east]
  start = each(0, Int(odometer))
  expect notes.reversed(ridden(spots, true, start), 3) == ridden(spots, false, 0)
  expect notes.reversed(ridden(spots, false, start), 3) == ridden(spots, true, 0)
}
