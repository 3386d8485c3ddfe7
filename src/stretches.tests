// Climbs, descents and other stretches.
import ./helpers { mistake_in, told }

test "a stretch's warning comes at its new beginning, and climbs and descents swap" {
  text = """
    [km 0] [start] [climb begins: 800 m]
    [km 2] At the bridge, [gravel begins: drop on the [left]].
    [km 5] Pass. [climb ends] [descent begins]
    [km 6] At the yurt, [gravel ends].
    [km 6] [gravel begins: sand]
    [km 9] [finish] [descent ends] [gravel ends]
    """
  expect told(text) == [
    "[km 0] [start] [climb begins] [gravel begins: sand]",
    "[km 3] [gravel ends]",
    "[km 3] At the yurt, [gravel begins: drop on the [right]].\n%% Check, not reversed: \"drop\"",
    "[km 4] Pass. [descent begins: 800 m] [climb ends]\n%% Check, not reversed: \"m\"",
    "[km 7] At the bridge, [gravel ends].",
    "[km 9] [finish] [descent ends]",
  ]
}

test "a stretch's two marks pair up in either case, in any alphabet" {
  (one, other) = each(("Gravel", "gravel"), ("Гравий", "гравий"), ("ÉBOULIS", "éboulis"))
  expect told("[km 0] [start] [{one} begins]\n[km 1] [{other} ends] [finish]")
    == ["[km 0] [{other} begins] [start]", "[km 1] [finish] [{other} ends]"]
}

test "a stretch whose ends don't pair up is refused" {
  start = "[km 0] [start] [gravel begins]"
  twice = "two gravel marks in one paragraph. Give each its own distance"
  expect mistake_in("{start}\n[km 1] [finish]") == "1: the gravel never ends"
  expect mistake_in("{start}\n[km 1] [climb ends]")
    == "2: [climb ends] has no [climb begins] before it"
  expect mistake_in("{start}\n[km 1] [gravel ends]\n[km 2] [gravel ends]")
    == "3: [gravel ends] has no [gravel begins] before it"
  expect mistake_in("{start}\n[km 1] [gravel begins]")
    == "2: the gravel that began on line 1 hasn't ended"
  expect mistake_in("{start} [gravel ends]") == "1: {twice}"
  expect mistake_in("{start}\n[km 1] [gravel ends] [gravel begins]") == "2: {twice}"
}

test "a stretch whose name would be wrong in the other direction is refused" {
  name = each("uphill", "ascent", "headwind", "steep-climb")
  expect mistake_in("[{name} begins]")
    == "1: a stretch called \"{name}\" can't be reversed. Use climb, descent or warning"
}

test "a stretch's name is in lower case, so it's never shorthand" {
  expect told("[km 0] [start] [S-bends begins]\n[km 1] [S-bends ends] [finish]")
    == ["[km 0] [s-bends begins] [start]", "[km 1] [finish] [s-bends ends]"]
}

test "a climb and a descent on the same ground are refused, where the later one begins" {
  expect mistake_in("""
    [km 0] [start]
    [km 10] [climb begins]
    [km 20] [descent begins]
    [km 50] [descent ends]
    [km 60] [climb ends]
    [km 100] [finish]
    """)
    == "3: this descent shares 30 km with the climb that began on line 2. End one before the other begins"
}

test "a descent may begin before a climb ends at the same distance, and other kinds may overlap" {
  text = """
    [km 0] [start]
    [km 10] [climb begins] [gravel begins: soft [from km 40 to km 70]]
    [km 50] [descent begins]
    [km 50] [climb ends]
    [km 60] [gravel ends]
    [km 70] Hut.
    [km 70] [descent ends]
    [km 100] [finish]
    """
  expect told(text) == [
    "[km 0] [start]",
    "[km 30] [climb begins]",
    "[km 30] Hut.\n%% Check, may apply from km 30: the words at km 40",
    "[km 40] [gravel begins: soft [from km 30 to km 60]]",
    "[km 50] [descent begins]",
    "[km 50] [climb ends]",
    "[km 90] [descent ends] [gravel ends]",
    "[km 100] [finish]",
  ]
}
