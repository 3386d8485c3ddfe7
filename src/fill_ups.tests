import ./notes

// The places that have advice below them, and the summary's last line.
fn advice(text: Str, carry: Km) -> List<Text> {
  output = notes.reversed(text, 1, carry)
  places = output.split_text("\n\n").filter(paragraph => {
    paragraph.contains("\n%% Fill up") or paragraph.contains("\n%% Start full")
  })

  places.map(paragraph => Text(paragraph)) + [Text(output.lines().last() else "")]
}

test "just the gaps that are longer are announced, however few are listed" {
  text = "[km 0] [start]\n[km 60.001] [water]\n[km 120.001] [water]\n[km 190.001] [finish]"
  expect advice(text, 60) == [
    "[km 0] [start]\n%% Start full: 70 km to water at km 70",
    "[km 130] [water]\n%% Fill up: 60.001 km to the finish at km 190.001",
    "%% Gaps longer than 60 km: 2",
  ]
  expect advice(text, 70) == ["%% Gaps longer than 70 km: 0"]
}

test "of several stops at one distance, I fill up at the last that I meet" {
  text = """
    [km 0] [start]
    [km 0] [water] E.
    [km 9] Dry.
    [km 9] [water] D after C.
    [km 9] [water] C.
    [km 20] [water] B.
    [km 20] [finish] A.
    """
  expect advice(text, 0) == [
    "[km 0] [water] B.\n%% Fill up: 11 km to water at km 11",
    "[km 11] [water] D after C.\n%% Check, not reversed: \"after\"\n%% Fill up: 9 km to water at km 20",
    "%% Gaps longer than 0 km: 2",
  ]
}

test "a route of no length has no gap to announce" {
  expect advice("[km 0] [start]\n[km 0] [finish]", 0) == ["%% Gaps longer than 0 km: 0"]
}

test "each kind has its total within the gap, named as I meet it" {
  text = """
    [km 0] [start] [sand begins] [descent begins]
    [km 5] [water]
    [km 6] [gravel begins] [descent ends]
    [km 8] [gravel ends] [ford begins]
    [km 8] [ford ends]
    [km 9] [gravel begins]
    [km 12.5] [gravel ends]
    [km 14] [climb begins]
    [km 20] [water] [tunnel begins]
    [km 21] [finish] [sand ends] [climb ends] [tunnel ends]
    """
  expect advice(text, 5) == [
    """
      [km 1] [water] [tunnel ends]
      %% Fill up: 15 km to water at km 16
      %%   15 km of it is sand
      %%   6 km of it is descent
      %%   5.5 km of it is gravel
      %%   1 km of it is climb
      """,
    "%% Gaps longer than 5 km: 1",
  ]
}

test "equal kinds go by the character codes of the names that I'm told" {
  written = "𝔞 ｚ песок éboulis zigzag descent dam 4x4".words().list()
  marks = written.map(name => "[{name} *]").join(" ")
  text = """
    [km 0] [start] {marks.replace("*", "begins")}
    [km 1] {marks.replace("*", "ends")} [climb begins]
    [km 2] [finish] [climb ends]
    """
  names = advice(text, 0)[0].lines().filter_map(line => line.strip_prefix("%%   1 km of it is "))
  expect names.join(" ") == "4x4 climb dam descent zigzag éboulis песок ｚ 𝔞"
}

test "the longest route that can be written is measured exactly" {
  far = "9223372036854775.807"
  text = """
    [km 0] [start] [sand begins]
    [km 1] [sand ends]
    [km 1] [sand begins]
    [km {far}] [finish] [sand ends]
    """
  expect advice(text, 0)[0].ends_with("at km {far}\n%%   {far} km of it is sand")
}

test "doubtful water is listed once for each distance, and not at the gap's ends" {
  text = """
    [km 0] [start] [maybe water]
    [km 0] [maybe water]
    [km 0.001] [maybe water]
    [km 4] [maybe water] [maybe water]
    [km 4] Dry.
    [km 4] [maybe water]
    [km 10] [maybe water]
    [km 10] [finish] [water] [maybe water]
    """
  expect advice(text, 0) == [
    """
      [km 0] [start] [water] [maybe water]
      %% Fill up: 10 km to the finish at km 10
      %%   maybe water at km 6
      %%   maybe water at km 9.999
      """,
    "%% Gaps longer than 0 km: 1",
  ]
}

const from_the_bazaar = """
  [km 0] [start on M41] [water] at the bazaar.
  [km 60] [water: a pump] The [gravel begins: ruts].
  [km 70] The [gravel ends].
  [km 85] [maybe water on the left: a stream, dry by August]
  [km 100] The [descent begins].
  [km 120.5] The [gravel begins].
  [km 130] [water: a shop]
  [km 150] The [descent ends] and the [gravel ends].
  [km 160] [finish] [water]

  """

const to_the_bazaar = """
  [km 0] [start on M41] [water]

  [km 10] The [climb begins] and the [gravel begins].

  [km 30] [water: a shop]
  %% Fill up: 70 km to water at km 100
  %%   30 km of it is climb
  %%   19.5 km of it is gravel
  %%   maybe water at km 75

  [km 39.5] The [gravel ends].

  [km 60] The [climb ends].

  [km 75] [maybe water on the right: a stream, dry by August]

  [km 90] The [gravel begins: ruts].

  [km 100] [water: a pump] The [gravel ends].

  [km 160] [finish] [water] at the bazaar.

  %% Reversed route: 160 km, 4 water stops, 1 doubtful.
  %% Longest gaps without water:
  %%   70 km, from water at km 30 to water at km 100
  %%   60 km, from water at km 100 to water at km 160
  %%   30 km, from water at km 0 to water at km 30
  %% Gaps longer than 60 km: 1

  """

test "a long gap is announced with its stretches and its doubtful water" {
  expect notes.reversed(from_the_bazaar, 3, 60) == to_the_bazaar
}

test "the lines are skipped when they're read again, with or without the option" {
  back = """
    [km 0] [start on M41] [water] at the bazaar.

    [km 60] [water: a pump] The [gravel begins: ruts].

    [km 70] The [gravel ends].

    [km 85] [maybe water on the left: a stream, dry by August]

    [km 100] The [descent begins].
    %% Check, may be about this descent: the words at km 150

    [km 120.5] The [gravel begins].

    [km 130] [water: a shop]

    [km 150] The [descent ends] and the [gravel ends].

    [km 160] [finish] [water]

    %% Reversed route: 160 km, 4 water stops, 1 doubtful.
    %% Longest gaps without water:
    %%   70 km, from water at km 60 to water at km 130
    %%   60 km, from water at km 0 to water at km 60
    %%   30 km, from water at km 130 to water at km 160
    %% Gaps longer than 70.5 km: 0

    """
  expect notes.reversed(to_the_bazaar, 3, 70.5) == back
  expect notes.reversed(to_the_bazaar, 3) == back.trim_suffix("%% Gaps longer than 70.5 km: 0\n")
}

test "the lines come after a place's Check lines, with doubtful water last" {
  text = """
    [km 0] [start] [maybe water]
    [km 4] The [tunnel begins] and the [gravel begins].
    [km 6] The [tunnel ends] and the [gravel ends].
    [km 8] The [climb begins] Steep.
    [km 12] [water: a tap] after the pass, where the [climb ends].
    [km 12] [water: a cafe]
    [km 17] [maybe water: a ditch]
    [km 17] [maybe water: a trough]
    [km 20] [finish]
    """
  expect notes.reversed(text, 1, 0) == """
    [km 0] [start]
    %% Start full: 8 km to water at km 8
    %%   maybe water at km 3

    [km 3] [maybe water: a trough]

    [km 3] [maybe water: a ditch]

    [km 8] [water: a cafe]

    [km 8] [water: a tap] after the pass, where the [descent begins].
    %% Check, not reversed: "after"
    %% Check, may be about this descent: the words at km 12
    %% Fill up: 12 km to the finish at km 20
    %%   4 km of it is descent
    %%   2 km of it is gravel
    %%   2 km of it is tunnel

    [km 12] The [descent ends] Steep.

    [km 14] The [tunnel begins] and the [gravel begins].
    %% Check, may be about this tunnel: the words at km 16

    [km 16] The [tunnel ends] and the [gravel ends].

    [km 20] [finish] [maybe water]

    %% Reversed route: 20 km, 2 water stops, 3 doubtful.
    %% Longest gaps without water:
    %%   12 km, from water at km 8 to the finish at km 20
    %% Gaps longer than 0 km: 2

    """
}
