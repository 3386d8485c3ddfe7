// How a from-to mark is reversed. src/prose.tests has how it's spelled, src/flags.tests what's
// flagged in it, and src/seasons.tests and src/late_marks.tests the rest.
import ./helpers { mistake_in, told }

test "a marked side swaps wherever it stands, and so do the ends of a from-to mark" {
  expect told("[from A to B]\n\n[km 0] [start] [left]\n\nLake [right]\n\n[km 1] [finish]\n\n[Left]")
    == ["[from B to A]", "[km 0] [start]", "Lake [left]", "[km 1] [finish] [right]", "[right]"]
}

test "a from-to mark's distances are counted from the other end" {
  expect told(
    "[km 0] [start] Osh\n\nRoadworks [from km 30 to km 42].\n\n[km 100] [finish] Gulcha\n"
  ) == ["[km 0] [start] Gulcha", "Roadworks [from km 58 to km 70].", "[km 100] [finish] Osh"]
}

test "a from-to mark's distances are counted as the places are, and one end may be a name" {
  text = """
    [km 200] [start] Osh
    [km 210] [gravel begins: sand [From KM 212.50 to km 215]]
    [km 220] [gravel ends] Dogs [from the ford to km 230.125].
    [km 250] [finish] Mady
    """
  expect told(text) == [
    "[km 0] [start] Mady\n%% Check, may apply from km 19.875: the words at km 30",
    "[km 30] [gravel begins: sand [from km 35 to km 37.5]] Dogs [from km 19.875 to the ford].",
    "[km 40] [gravel ends]",
    "[km 50] [finish] Osh",
  ]
}

test "a from-to mark may reach the start and the finish" {
  text = """
    Notes [from km 0 to km 60].

    [km 0] [start]
    [km 20] [water: carry enough [from km 20 to km 60]]
    [km 60] [finish]
    """
  expect told(text) == [
    "Notes [from km 0 to km 60].",
    "[km 0] [start]\n%% Check, may apply from km 0: the words at km 40",
    "[km 40] [water: carry enough [from km 0 to km 40]]",
    "[km 60] [finish]",
  ]
}

test "the writer's finish is my start, in a from-to mark too" {
  expect told("[km 0] [start]\n[km 80] Landmines [from km 80 to the finish].\n[km 100] [finish]")[1]
    == "[km 20] Landmines [from the start to km 20]."
}

test "a from-to mark's distance that's off the route, or isn't a number, is refused" {
  expect mistake_in(
    "[km 0] [start]\n[km 5] Shop.\n\nRoadworks [from km 30 to km 42].\n\n[km 40] [finish]\n"
  ) == "4: km 42 isn't on the route, which runs from km 0 to km 40"
  expect mistake_in(
    "[km 100] [start]\n[km 105] Sand [from km 99.999 to km 110].\n[km 140] [finish]\n"
  ) == "2: km 99.999 isn't on the route, which runs from km 100 to km 140"
  expect mistake_in(
    "[km 0] [start]\n[km 5] Shop.\n[km 900] Sand [from km 900 to km 1,200].\n[km 1300] [finish]\n"
  ) == "3: \"1,200\" isn't a distance such as 12 or 12.345"
}

test "wherever a from-to mark stands, only distances from the start to the finish are accepted" {
  // Each * is somewhere for a from-to mark, and each paragraph has two lines.
  slots = """
    Title
    *.
    [km 10] [start]
    * [water: *]

    Lake
    *.
    [km 12]
    * [gravel begins: *].
    [+8 km] [finish]
    * [gravel ends] [water on the left: *]

    Good luck
    *
    """.split_text("*")
    .list()
  slot = each(0..slots.size - 1)
  line = [1, 3, 3, 6, 8, 8, 10, 10, 13][slot]
  (km, is_on_route) =
    each(("0", false), ("9.999", false), ("10", true), ("20", true), ("20.001", false))
  mark = each("[from km {km} to Osh]", "[from km 15 to km {km}]")
  text = slots[..slot + 1].join("*") + mark + slots[slot + 1..].join("*")
  refusal = "{line}: km {km} isn't on the route, which runs from km 10 to km 20"
  expect mistake_in(text) == if is_on_route { "none" } else { refusal }
}
