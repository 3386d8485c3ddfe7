import ./helpers { mistake_in, summary_of, told }

test "distances are counted from the other end, exactly" {
  expect told(
    "[km 0] [start] Osh\n\nBridge at [km 0.1].\n[+0.2 km] Shop\n[km 10.001] [finish] Mady"
  )
    == [
      "[km 0] [start] Mady",
      "[km 9.701] Shop",
      "Bridge at [km 9.901].",
      "[km 10.001] [finish] Osh",
    ]
}

test "notes that begin part of the way along a road are reversed from km 0" {
  expect told("[km 100] [start] a\n[km 103] b\n[km 110] [finish] c")
    == ["[km 0] [start] c", "[km 7] b", "[km 10] [finish] a"]
}

test "places at the same distance change order too" {
  expect told("[km 0] [start] a\n[km 0] b\n[km 0] [finish] c")
    == ["[km 0] [start] c", "[km 0] b", "[km 0] [finish] a"]
}

test "remarks stay between their two places, and at the top and the bottom" {
  expect told("Title\n\n[km 0] [start]\n\nOne.\n\nTwo.\n\n[km 1]\n[km 3] [finish]\n\nGood luck")
    == ["Title", "[km 0] [start]", "[km 2]", "One.", "Two.", "[km 3] [finish]", "Good luck"]
}

test "distances that don't make a route are refused" {
  too_few = "a route needs at least two places, each with a distance such as [km 0]"
  expect mistake_in("") == "1: {too_few}"
  expect mistake_in("Title\n\n[km 0] [start]") == "3: {too_few}"
  expect mistake_in("[km 5] [start]\n[km 4.9]") == "2: km 4.9 comes after km 5"
  expect mistake_in("[km 0] [km 1]") == "1: two distances in one paragraph. Give each place its own"
  expect mistake_in("[+1 km]") == "1: there's no earlier place to count from. Begin with [km 0]"
  expect mistake_in("[km 1] [start]\n[+9223372036854775 km]") == "2: the distance is too large"
}

test "each turn swaps sides, and names the road that's now being entered" {
  text = """
    [km 0] [start on Lenin Street]
    [km 1] At the mosque, [turn left onto M41].
    [km 2] Shop.
    [km 3] [bear right]
    [km 4] [Turn Sharp Left ONTO the Old Road]
    [km 5] [go straight onto A371]
    [km 6] [finish]
    """
  expect told(text) == [
    "[km 0] [start on A371]",
    "[km 1] [go straight onto the Old Road]",
    "[km 2] [turn sharp right]",
    "[km 3] [bear left onto M41]",
    "[km 4] Shop.",
    "[km 5] At the mosque, [turn right onto Lenin Street].",
    "[km 6] [finish]",
  ]
}

test "a start, a turn or a finish that's out of place is refused" {
  one_start = "the first place, and no other, needs [start] or [start on ROAD]"
  crowded = "a paragraph has room for one start, turn or finish. Give each its own distance"
  expect mistake_in("[km 0]\n[km 1] [finish]") == "1: {one_start}"
  expect mistake_in("[km 0] [start]\n[km 1] [start]") == "2: {one_start}"
  expect mistake_in("[km 0] [start]\n[km 1]\n\nBye") == "2: the last place needs [finish]"
  expect mistake_in("[km 0] [start]\n[km 1] [finish]\n[km 2]")
    == "3: this place comes after the [finish]"
  expect mistake_in("[km 0] [start] [turn left]") == "1: {crowded}"
  expect mistake_in("[km 0] [start]\n[km 1] [turn left] {each("[finish]", "[turn right]")}")
    == "2: {crowded}"
  expect mistake_in("[km 0] [start]\n\n[turn left]")
    == "3: [turn left] needs a distance such as [km 12] in its paragraph"
}

test "water stays at its place, on the other side of the road" {
  expect told(
    "[km 0] [start] [water]\n[km 1] [water on the left: a tap] [water: a well]\n[km 5] [finish]"
  )
    == [
      "[km 0] [start]",
      "[km 4] [water on the right: a tap] [water: a well]",
      "[km 5] [finish] [water]",
    ]
}

test "water with no distance is refused" {
  expect mistake_in("[km 0] [start]\n\nA spring [water].\n[km 5] [finish]")
    == "3: [water] needs a distance such as [km 12] in its paragraph"
}

test "doubtful water is reversed and flagged as water is" {
  expect told("""
    [km 0] [start] [Maybe Water]
    [km 40] [maybe water on the left: dry by August, trough on the [right] after the wall]
    [km 110] [finish] [maybe water: [from km 100 to km 110]] or [water: a shop].
    """)
    == [
      "[km 0] [start] [maybe water: [from km 0 to km 10]] or [water: a shop].",
      "[km 70] [maybe water on the right: dry by August, trough on the [left] after the wall]\n"
        + "%% Check, not reversed: \"after\"",
      "[km 110] [finish] [maybe water]",
    ]
}

test "doubtful water with no distance is refused" {
  expect mistake_in("[km 0] [start]\n\nSomewhere here there's [maybe water].\n\n[km 90] [finish]\n")
    == "3: [maybe water] needs a distance such as [km 12] in its paragraph"
}

test "only a [water] mark ends a gap, whatever its remark says" {
  (marks, longest) = each(
    ("[maybe water: never dry]", "110 km, from the start at km 0 to the finish at km 110"),
    ("[water: dry by August]", "55 km, from the start at km 0 to water at km 55"),
    ("[maybe water] [water]", "55 km, from the start at km 0 to water at km 55"),
  )
  expect summary_of("[km 0] [start]\n[km 55] {marks}\n[km 110] [finish]", 1)[2] == "%%   {longest}"
}

test "each doubtful place is counted once, and a place with both marks is a stop" {
  text = """
    [km 0] [start] [maybe water]
    [km 10] [Maybe Water: a ditch] or [water: a shop].
    [km 25] [maybe water on the right] and [maybe water on the left].
    [km 30] [finish]
    """
  expect reversed(text, 3) == """
    [km 0] [start]

    [km 5] [maybe water on the left] and [maybe water on the right].

    [km 20] [maybe water: a ditch] or [water: a shop].

    [km 30] [finish] [maybe water]

    %% Reversed route: 30 km, 1 water stop, 2 doubtful.
    %% Longest gaps without water:
    %%   20 km, from the start at km 0 to water at km 20
    %%   10 km, from water at km 20 to the finish at km 30

    """
}

test "doubtful water doesn't halve a dry run" {
  expect summary_of("[km 0] [start] [water]\n[km 40] [maybe water]\n[km 110] [finish] [water]", 3)
    == [
      "%% Reversed route: 110 km, 2 water stops, 1 doubtful.",
      "%% Longest gaps without water:",
      "%%   110 km, from water at km 0 to water at km 110",
    ]
}

test "the longest gaps are listed, with ties in riding order and none of no length" {
  text = """
    [km 0] [start]
    [km 30] [water]
    [km 30] [water]
    [km 35] Dry.
    [km 40] [water] [water]
    [km 50] [water]
    [km 50.5] [finish] [water]
    """
  expected: List<Text> = [
    "%% Reversed route: 50.5 km, 5 water stops.",
    "%% Longest gaps without water:",
    "%%   30 km, from water at km 20.5 to the finish at km 50.5",
    "%%   10 km, from water at km 0.5 to water at km 10.5",
    "%%   10 km, from water at km 10.5 to water at km 20.5",
    "%%   0.5 km, from water at km 0 to water at km 0.5",
  ]
  count = each(1..=5)
  expect summary_of(text, count) == expected.first_items(2 + count)
}

test "a route with no water is one gap" {
  expect summary_of("[km 0] [start]\n[km 90] [finish]", 3) == [
    "%% Reversed route: 90 km, 0 water stops.",
    "%% Longest gaps without water:",
    "%%   90 km, from the start at km 0 to the finish at km 90",
  ]
}

test "an earlier summary is dropped, and what was written below it is kept" {
  expect told("[km 0] [start]\n[km 1] [finish]\n\n%% Reversed route: 1 km, 0 water stops.\nP.S.")
    == ["[km 0] [start]", "[km 1] [finish]", "P.S.\n%% Check, not reversed: \"S\""]
}

const every_mark = """
  [from A to B] [[é]].
  [km 2] [start on a] [climb begins: steep [left]]

  Lake [right], north, [from km 2.5 to the ford].
  [+1.5 km] [bear left onto b] [gravel begins: [from c to d]] [water on the left: tap [from e to km 9]]
  [km 4] [go straight] [climb ends] [maybe water on the right: ditch [left]]
  %% Check, not reversed: "north"
  [km 9] [finish] [gravel ends] [water]
  """

table Scrap | text: Str {
  nothing   | ""
  opening   | "["
  closing   | "]"
  colon     | ":"
  space     | " "
  wide      | "\u{a0}"
  newline   | "\n"
  carriage  | "\r"
  added     | "%%"
  digit     | "9"
  bom       | "\u{feff}"
  place     | "\n[+1 km]"
  water     | "[water]"
}

test "damaged notes are refused, or give notes that reverse back and forth unchanged" (
  edits: List<(u16, Scrap, Bool)>,
) {
  var chars = every_mark.char_list()
  for (position, scrap, is_replacing) in edits.first_items(4) {
    at = Int(position) % chars.size
    if is_replacing { _ = chars.remove(at) }
    for char in scrap.text.char_list().reversed() { chars.insert(at, char) }
  }

  carry: Km? = each(none, 0)
  once = reversed(chars.map(char => "{char}").join(""), 3, carry) catch _ { return }
  expect reversed(reversed(once, 3, carry), 3, carry) == once
}

test "the undamaged notes are accepted" { expect mistake_in(every_mark) == "none" }

test "a byte order mark among the writer's words isn't lost by coming first in the output" {
  text = each(
    "\n\u{feff}Title.\n[km 0] [start]\n[km 1] [finish]",
    "[km 0] [start]\n\n\u{feff}[km 1] [finish]",
  )
  once = reversed(text, 3)
  expect reversed(reversed(once, 3), 3) == once
}

// The sample has none of these, and no mark uses them.
const planted: List<Text> = ["Uphill", "miles"]

// In the order that they first appear.
fn planted_in(text: Str) -> List<Text> {
  planted.filter(word => text.contains(word)).sorted_by(word => text.find_bytes(word) else 0)
}

// This knows nothing of where free text can stand, so it covers any mark that's in the sample.
test "direction words planted anywhere are refused, or flagged in the order that they're printed" {
  joint = each(" ", "-")
  second = each(planted[0], planted[1])
  word_ends =
    List.filled_by(every_mark.size, at => at).filter(at => every_mark[at] is ' ' | ']' | ':' | '\n')
  for index, one in word_ends {
    for other in word_ends[index..] {
      text = "{every_mark[..one]}{joint}{planted[0]}{every_mark[one..other]}"
        + "{joint}{second}{every_mark[other..]}"
      paragraphs = told(text) catch _ { continue }
      for paragraph in paragraphs {
        (printed, flag) = paragraph.cut_text("\n%% Check, not reversed: ")
        expect planted_in(flag else "") == planted_in(printed)
      }
    }
  }
}

const wrapped = "a distance begins this line, but the line above doesn't end a sentence. "
  + "Add a blank line between them, or join the two"

test "a sentence that wraps just before its distance is refused" {
  expect mistake_in("""
    [km 0] [start on M41] in Osh.
    [km 5] Shop.
    At the mosque, [turn left] at
    [km 20], by the bridge.
    [km 50] [finish]
    """)
    == "4: {wrapped}"
  expect mistake_in(
    "[km 0] [start]\n\nNever camp by the river at\n[km 20], which floods.\n\n[km 50] [finish]\n"
  ) == "4: {wrapped}"
}

test "a place needs no blank line below a sentence, or below a line that begins with a distance" {
  text = """
    Marta's notes.
    [km 0] [start on M41] in Osh
    [km 20] At the mosque, [turn left onto the old road] by
    the bridge!
    [+5 km] Shop
    [km 50] [finish] in Mady
    """
  expect told(text) == [
    "Marta's notes.",
    "[km 0] [start on the old road] in Mady",
    "[km 25] Shop",
    "[km 30] At the mosque, [turn right onto M41] by\nthe bridge!",
    "[km 50] [finish] in Osh",
  ]
}

const not_printed =
  "the command doesn't print this %% line, and would lose it. Put your words on a line without %%"

test "a rider's words on a %% line are refused" {
  expect mistake_in("""
    [km 0] [start]
    %% Longest gaps without water:

    [km 20] [water] Tap after the bridge.
    %% Check, not reversed: "after" dry in August

    [km 50] [finish]
    """)
    == "5: {not_printed}"
  expect mistake_in("[km 0] [start]\n%% Ask for Aziz at the homestay\n[km 50] [finish]\n")
    == "2: {not_printed}"
}

test "a line that's added just below a flag stays with its place" {
  text = """
    [km 0] [start]

    [km 20] [water] Tap after the bridge.
    %% Check, not reversed: "after"
    Boil it.

    [km 50] [finish]

    %% Reversed route: 50 km, 1 water stop.
    %% Longest gaps without water:
    %%   30 km, from water at km 20 to the finish at km 50
    %%   20 km, from the start at km 0 to water at km 20
    """
  expect told(text) == [
    "[km 0] [start]",
    "[km 30] [water] Tap after the bridge.\nBoil it.\n%% Check, not reversed: \"after\"",
    "[km 50] [finish]",
  ]
}
