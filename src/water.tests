// Water marks, and the summary's counts and gaps. src/fill_ups.tests has the lines for --carry.
import ./helpers { mistake_in, summary_of, told }
import ./notes

test "water stays at its place, on the other side of the road" {
  expect told(
    "[km 0] [start] [water]\n[km 1] [water on the left: a tap] [water: a well]\n[km 5] [finish]"
  )
    == [
      "[km 0] [start]",
      "[km 4] [water on the right: a tap] [water: a well]",
      "[km 5] [finish] [water]",
    ]
}

test "water with no distance is refused" {
  expect mistake_in("[km 0] [start]\n\nA spring [water].\n[km 5] [finish]")
    == "3: [water] needs a distance such as [km 12] in its paragraph"
}

test "doubtful water is reversed and flagged as water is" {
  expect told("""
    [km 0] [start] [Maybe Water]
    [km 40] [maybe water on the left: dry by August, trough on the [right] after the wall]
    [km 110] [finish] [maybe water: [from km 100 to km 110]] or [water: a shop].
    """)
    == [
      "[km 0] [start] [maybe water: [from km 0 to km 10]] or [water: a shop].",
      "[km 70] [maybe water on the right: dry by August, trough on the [left] after the wall]\n"
        + "%% Check, not reversed: \"after\"",
      "[km 110] [finish] [maybe water]",
    ]
}

test "doubtful water with no distance is refused" {
  expect mistake_in("[km 0] [start]\n\nSomewhere here there's [maybe water].\n\n[km 90] [finish]\n")
    == "3: [maybe water] needs a distance such as [km 12] in its paragraph"
}

test "only a [water] mark ends a gap, whatever its remark says" {
  (marks, longest) = each(
    ("[maybe water: never dry]", "110 km, from the start at km 0 to the finish at km 110"),
    ("[water: dry by August]", "55 km, from the start at km 0 to water at km 55"),
    ("[maybe water] [water]", "55 km, from the start at km 0 to water at km 55"),
  )
  expect summary_of("[km 0] [start]\n[km 55] {marks}\n[km 110] [finish]", 1)[2] == "%%   {longest}"
}

test "each doubtful place is counted once, and a place with both marks is a stop" {
  text = """
    [km 0] [start] [maybe water]
    [km 10] [Maybe Water: a ditch] or [water: a shop].
    [km 25] [maybe water on the right] and [maybe water on the left].
    [km 30] [finish]
    """
  expect notes.reversed(text, 3) == """
    [km 0] [start]

    [km 5] [maybe water on the left] and [maybe water on the right].

    [km 20] [maybe water: a ditch] or [water: a shop].

    [km 30] [finish] [maybe water]

    %% Reversed route: 30 km, 1 water stop, 2 doubtful.
    %% Longest gaps without water:
    %%   20 km, from the start at km 0 to water at km 20
    %%   10 km, from water at km 20 to the finish at km 30

    """
}

test "doubtful water doesn't halve a dry run" {
  expect summary_of("[km 0] [start] [water]\n[km 40] [maybe water]\n[km 110] [finish] [water]", 3)
    == [
      "%% Reversed route: 110 km, 2 water stops, 1 doubtful.",
      "%% Longest gaps without water:",
      "%%   110 km, from water at km 0 to water at km 110",
    ]
}

test "the longest gaps are listed, with ties in riding order and none of no length" {
  text = """
    [km 0] [start]
    [km 30] [water]
    [km 30] [water]
    [km 35] Dry.
    [km 40] [water] [water]
    [km 50] [water]
    [km 50.5] [finish] [water]
    """
  expected: List<Text> = [
    "%% Reversed route: 50.5 km, 5 water stops.",
    "%% Longest gaps without water:",
    "%%   30 km, from water at km 20.5 to the finish at km 50.5",
    "%%   10 km, from water at km 0.5 to water at km 10.5",
    "%%   10 km, from water at km 10.5 to water at km 20.5",
    "%%   0.5 km, from water at km 0 to water at km 0.5",
  ]
  count = each(1..=5)
  expect summary_of(text, count) == expected.first_items(2 + count)
}

test "a route with no water is one gap" {
  expect summary_of("[km 0] [start]\n[km 90] [finish]", 3) == [
    "%% Reversed route: 90 km, 0 water stops.",
    "%% Longest gaps without water:",
    "%%   90 km, from the start at km 0 to the finish at km 90",
  ]
}
