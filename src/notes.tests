// The reversed notes, a paragraph at a time.
fn told(text: Str) -> List<Text> {
  reversed(text).trim_end().split_text("\n\n").map(s => Text(s))
}

fn mistake_in(text: Str) -> Text {
  _ = reversed(text) catch mistake { return "{mistake.line}: {mistake.message}" }
  "none"
}

test "distances are counted from the other end, exactly" {
  expect told("[km 0] Osh\n\nBridge at [km 0.1]\n[+0.2 km] Shop\n[km 10.001] Gulcha")
    == ["[km 0] Gulcha", "[km 9.701] Shop", "Bridge at [km 9.901]", "[km 10.001] Osh"]
}

test "notes that begin part of the way along a road are reversed from km 0" {
  expect told("[km 100] a\n[km 103] b\n[km 110] c") == ["[km 0] c", "[km 7] b", "[km 10] a"]
}

test "places at the same distance change order too" {
  expect told("[km 0] a\n[km 0] b\n[km 0] c") == ["[km 0] c", "[km 0] b", "[km 0] a"]
}

test "remarks stay between their two places, and at the top and the bottom" {
  expect told("Title\n\n[km 0] a\n\nOne.\n\nTwo.\n\n[km 1] b\n[km 3] c\n\nGood luck")
    == ["Title", "[km 0] c", "[km 2] b", "One.", "Two.", "[km 3] a", "Good luck"]
}

test "distances that don't make a route are refused" {
  too_few = "a route needs at least two places, each with a distance such as [km 0]"
  expect mistake_in("") == "1: {too_few}"
  expect mistake_in("Title\n\n[km 0]") == "3: {too_few}"
  expect mistake_in("[km 5]\n[km 4.9]") == "2: km 4.9 comes after km 5"
  expect mistake_in("[km 0] [km 1]") == "1: two distances in one paragraph. Give each place its own"
  expect mistake_in("[+1 km]") == "1: there's no earlier place to count from. Begin with [km 0]"
  expect mistake_in("[km 1]\n[+9223372036854775 km]") == "2: the distance is too large"
}

test "a marked side swaps wherever it stands, and so do the ends of a journey" {
  expect told("[from Osh to Sary Tash]\n[km 0] Inn, [left]\n\nRiver, [right]\n[km 1]\n\n[Left]")
    == ["[from Sary Tash to Osh]", "[km 0]", "River, [left]", "[km 1] Inn, [right]", "[right]"]
}
