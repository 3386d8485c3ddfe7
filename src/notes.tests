// Places, remarks and turns, and then what holds of whole notes that have every mark.
import ./helpers { mistake_in, told }

test "distances are counted from the other end, exactly" {
  expect told(
    "[km 0] [start] Osh\n\nBridge at [km 0.1].\n[+0.2 km] Shop\n[km 10.001] [finish] Mady"
  )
    == [
      "[km 0] [start] Mady",
      "[km 9.701] Shop",
      "Bridge at [km 9.901].",
      "[km 10.001] [finish] Osh",
    ]
}

test "notes that begin part of the way along a road are reversed from km 0" {
  expect told("[km 100] [start] a\n[km 103] b\n[km 110] [finish] c")
    == ["[km 0] [start] c", "[km 7] b", "[km 10] [finish] a"]
}

test "places at the same distance change order too" {
  expect told("[km 0] [start] a\n[km 0] b\n[km 0] [finish] c")
    == ["[km 0] [start] c", "[km 0] b", "[km 0] [finish] a"]
}

test "remarks stay between their two places, and at the top and the bottom" {
  expect told("Title\n\n[km 0] [start]\n\nOne.\n\nTwo.\n\n[km 1]\n[km 3] [finish]\n\nGood luck")
    == ["Title", "[km 0] [start]", "[km 2]", "One.", "Two.", "[km 3] [finish]", "Good luck"]
}

test "distances that don't make a route are refused" {
  too_few = "a route needs at least two places, each with a distance such as [km 0]"
  expect mistake_in("") == "1: {too_few}"
  expect mistake_in("Title\n\n[km 0] [start]") == "3: {too_few}"
  expect mistake_in("[km 5] [start]\n[km 4.9]") == "2: km 4.9 comes after km 5"
  expect mistake_in("[km 0] [km 1]") == "1: two distances in one paragraph. Give each place its own"
  expect mistake_in("[+1 km]") == "1: there's no earlier place to count from. Begin with [km 0]"
  expect mistake_in("[km 1] [start]\n[+9223372036854775 km]") == "2: the distance is too large"
}

test "each turn swaps sides, and names the road that's now being entered" {
  text = """
    [km 0] [start on Lenin Street]
    [km 1] At the mosque, [turn left onto M41].
    [km 2] Shop.
    [km 3] [bear right]
    [km 4] [Turn Sharp Left ONTO the Old Road]
    [km 5] [go straight onto A371]
    [km 6] [finish]
    """
  expect told(text) == [
    "[km 0] [start on A371]",
    "[km 1] [go straight onto the Old Road]",
    "[km 2] [turn sharp right]",
    "[km 3] [bear left onto M41]",
    "[km 4] Shop.",
    "[km 5] At the mosque, [turn right onto Lenin Street].",
    "[km 6] [finish]",
  ]
}

test "a start, a turn or a finish that's out of place is refused" {
  one_start = "the first place, and no other, needs [start] or [start on ROAD]"
  crowded = "a paragraph has room for one start, turn or finish. Give each its own distance"
  expect mistake_in("[km 0]\n[km 1] [finish]") == "1: {one_start}"
  expect mistake_in("[km 0] [start]\n[km 1] [start]") == "2: {one_start}"
  expect mistake_in("[km 0] [start]\n[km 1]\n\nBye") == "2: the last place needs [finish]"
  expect mistake_in("[km 0] [start]\n[km 1] [finish]\n[km 2]")
    == "3: this place comes after the [finish]"
  expect mistake_in("[km 0] [start] [turn left]") == "1: {crowded}"
  expect mistake_in("[km 0] [start]\n[km 1] [turn left] {each("[finish]", "[turn right]")}")
    == "2: {crowded}"
  expect mistake_in("[km 0] [start]\n\n[turn left]")
    == "3: [turn left] needs a distance such as [km 12] in its paragraph"
}

const every_mark = """
  [from A to B] [[é]].
  [km 2] [start on a] [climb begins: steep [left]]

  Lake [right], north, [from km 2.5 to the ford].
  [+1.5 km] [bear left onto b] [gravel begins: [from c to d]] [water on the left: tap [from e to km 9]]
  [km 4] [go straight] [climb ends] [maybe water on the right: ditch [left]]
  %% Check, not reversed: "north"
  [km 9] [finish] [gravel ends] [water]
  """

table Scrap | text: Str {
  nothing   | ""
  opening   | "["
  closing   | "]"
  colon     | ":"
  space     | " "
  wide      | "\u{a0}"
  newline   | "\n"
  carriage  | "\r"
  added     | "%%"
  digit     | "9"
  bom       | "\u{feff}"
  place     | "\n[+1 km]"
  water     | "[water]"
}

test "damaged notes are refused, or give notes that reverse back and forth unchanged" (
  edits: List<(u16, Scrap, Bool)>,
) {
  var chars = every_mark.char_list()
  for (position, scrap, is_replacing) in edits.first_items(4) {
    at = Int(position) % chars.size
    if is_replacing { _ = chars.remove(at) }
    for char in scrap.text.char_list().reversed() { chars.insert(at, char) }
  }

  carry: Km? = each(none, 0)
  once = reversed(chars.map(char => "{char}").join(""), 3, carry) catch _ { return }
  expect reversed(reversed(once, 3, carry), 3, carry) == once
}

test "the undamaged notes are accepted" { expect mistake_in(every_mark) == "none" }

test "a byte order mark among the writer's words isn't lost by coming first in the output" {
  text = each(
    "\n\u{feff}Title.\n[km 0] [start]\n[km 1] [finish]",
    "[km 0] [start]\n\n\u{feff}[km 1] [finish]",
  )
  once = reversed(text, 3)
  expect reversed(reversed(once, 3), 3) == once
}

// The sample has none of these, and no mark uses them.
const planted: List<Text> = ["Uphill", "miles"]

// In the order that they first appear.
fn planted_in(text: Str) -> List<Text> {
  planted.filter(word => text.contains(word)).sorted_by(word => text.find_bytes(word) else 0)
}

// This knows nothing of where free text can stand, so it covers any mark that's in the sample.
test "direction words planted anywhere are refused, or flagged in the order that they're printed" {
  joint = each(" ", "-")
  second = each(planted[0], planted[1])
  word_ends =
    List.filled_by(every_mark.size, at => at).filter(at => every_mark[at] is ' ' | ']' | ':' | '\n')
  for index, one in word_ends {
    for other in word_ends[index..] {
      text = "{every_mark[..one]}{joint}{planted[0]}{every_mark[one..other]}"
        + "{joint}{second}{every_mark[other..]}"
      paragraphs = told(text) catch _ { continue }
      for paragraph in paragraphs {
        (printed, flag) = paragraph.cut_text("\n%% Check, not reversed: ")
        expect planted_in(flag else "") == planted_in(printed)
      }
    }
  }
}
