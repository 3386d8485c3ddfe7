import ./helpers { told }
import ./notes

test "I'm pointed to a mark that's printed past its ground, between a place's other lines" {
  text = """
    [km 0] [start] [water]
    [km 30] Landmines [from km 30 to km 42]. Stay on the road [from here to km 42].
    [km 35] Camp spot.

    Dogs [from km 36 to km 50]. Sand [from km 35 to km 38].

    [km 40] Hut.
    [km 50] [water: a tap] after the bridge.
    [km 100] [finish]

    Roadworks [from km 5 to km 10].
    """
  expect notes.reversed(text, 1, 40) == """
    [km 0] [start]
    %% Start full: 50 km to water at km 50

    [km 50] [water: a tap] after the bridge.
    %% Check, not reversed: "after"
    %% Check, may apply from km 50: the words below km 60
    %% Check, may apply from km 58: the words at km 70
    %% Fill up: 50 km to water at km 100

    [km 60] Hut.

    Dogs [from km 50 to km 64]. Sand [from km 62 to km 65].

    [km 65] Camp spot.

    [km 70] Landmines [from km 58 to km 70]. Stay on the road [from km 58 to here].
    %% Check, may apply from km 90: the words below km 100

    [km 100] [finish] [water]

    Roadworks [from km 90 to km 95].

    %% Reversed route: 100 km, 2 water stops.
    %% Longest gaps without water:
    %%   50 km, from the start at km 0 to water at km 50
    %% Gaps longer than 40 km: 2

    """
}

test "the start and the finish count as distances, and at the top nothing is late" {
  text = """
    Notes [from Start to FINISH].

    [km 0] [start] Sand [from the start to km 30].
    [km 80] Landmines [from km 80 to the finish].
    [km 100] [finish]
    """
  expect notes.reversed(text, 3) == """
    Notes [from the start to the finish].

    [km 0] [start]
    %% Check, may apply from km 0: the words at km 20

    [km 20] Landmines [from the start to km 20].
    %% Check, may apply from km 70: the words at km 100

    [km 100] [finish] Sand [from km 70 to the finish].

    %% Reversed route: 100 km, 0 water stops.
    %% Longest gaps without water:
    %%   100 km, from the start at km 0 to the finish at km 100

    """
}

// The paragraphs that have a "Check" line below them.
fn with_checks(text: Str) -> List<Text> {
  told(text).filter(paragraph => paragraph.contains("\n%% Check"))
}

test "a mark within another counts where that's printed, and its line follows the last place in time" {
  text = """
    [km 0] [start]
    [km 10] [gravel begins: soft [from km 40 to km 70]] [sand begins: [from km 10 to km 20]]
    [km 20] [sand ends]
    [km 60] [gravel ends]
    [km 70] Hut.
    [km 70] Well.
    [km 100] [finish]
    """
  expect with_checks(text) == ["[km 30] Hut.\n%% Check, may apply from km 30: the words at km 40"]
}

test "the lines are in the order of their marks, and none is repeated" {
  text = """
    [km 0] [start]
    [km 30] [from km 35 to km 50]

    [from km 60 to Osh] [from km 60 to km 31]

    [km 30] [from km 50 to km 40] [from Osh to km 80] [water: [from km 45 to km 50]]
    [km 100] [finish]
    """
  expect with_checks(text) == [
    """
      [km 0] [start]
      %% Check, may apply from km 50: the words at km 70
      %% Check, may apply from km 20: the words at km 70
      %% Check, may apply from km 40: the words below km 70
      """,
  ]
}

test "a mark is late by a metre, but not at its own distance or by a name" {
  (mark, from) = each(
    ("[from km 10 to km 30.001]", "69.999"),
    ("[from km 10 to km 30]", none),
    ("[from Osh to Mady]", none),
    ("[from the start to Osh]", none),
    ("[from Osh to the finish]", "0"),
  )
  (joint, word) = each((" ", "at"), ("\n\n", "below"))
  text = "[km 0] [start]\n\n{mark}{joint}[km 30]\n\n[km 100] [finish]"
  line = from.map(km => "[km 0] [start]\n%% Check, may apply from km {km}: the words {word} km 70")
  expect with_checks(text).first() == line
}

test "the lines for late marks are skipped when they're read again, and so are the flags" {
  text = """
    [km 0] [start]
    %% Check, may apply from km 0: the words at km 20
    %% Check, may apply from km 5: the words below km 20

    [km 20] [turn left onto the road to Osh] Landmines [from the start to km 20].
    %% Check, not reversed: "to"

    Sand [from km 5 to the end].
    %% Check, not reversed: "end"

    [km 100] [finish]
    """
  expect notes.reversed(text, 3) == """
    [km 0] [start on the road to Osh]
    %% Check, not reversed: "to"

    Sand [from the end to km 95].
    %% Check, not reversed: "end"

    [km 80] [turn right] Landmines [from km 80 to the finish].

    [km 100] [finish]

    %% Reversed route: 100 km, 0 water stops.
    %% Longest gaps without water:
    %%   100 km, from the start at km 0 to the finish at km 100

    """
}
