import ./notes

// The places that have advice below them, and the summary's last line.
fn advice(text: Str, carry: Km) -> List<Text> {
  output = notes.reversed(text, 1, carry)
  places = output.split_text("\n\n").filter(paragraph => {
    paragraph.contains("\n%% Fill up") or paragraph.contains("\n%% Start full")
  })

  places.map(paragraph => Text(paragraph)) + [Text(output.lines().last() else "")]
}

test "just the gaps that are longer are announced, however few are listed" {
  text = "[km 0] [start]\n[km 60.001] [water]\n[km 120.001] [water]\n[km 190.001] [finish]"
  expect advice(text, 60) == [
    "[km 0] [start]\n%% Start full: 70 km to water at km 70",
    "[km 130] [water]\n%% Fill up: 60.001 km to the finish at km 190.001",
    "%% Gaps longer than 60 km: 2",
  ]
  expect advice(text, 70) == ["%% Gaps longer than 70 km: 0"]
}

test "of several stops at one distance, I fill up at the last that I meet" {
  text = """
    [km 0] [start]
    [km 0] [water] E.
    [km 9] Dry.
    [km 9] [water] D after C.
    [km 9] [water] C.
    [km 20] [water] B.
    [km 20] [finish] A.
    """
  expect advice(text, 0) == [
    "[km 0] [water] B.\n%% Fill up: 11 km to water at km 11",
    "[km 11] [water] D after C.\n%% Check, not reversed: \"after\"\n%% Fill up: 9 km to water at km 20",
    "%% Gaps longer than 0 km: 2",
  ]
}

test "a route of no length has no gap to announce" {
  expect advice("[km 0] [start]\n[km 0] [finish]", 0) == ["%% Gaps longer than 0 km: 0"]
}

test "each kind has its total within the gap, named as I meet it" {
  text = """
    [km 0] [start] [sand begins] [descent begins]
    [km 5] [water]
    [km 6] [gravel begins] [descent ends]
    [km 8] [gravel ends] [ford begins]
    [km 8] [ford ends]
    [km 9] [gravel begins]
    [km 12.5] [gravel ends]
    [km 14] [climb begins]
    [km 20] [water] [tunnel begins]
    [km 21] [finish] [sand ends] [climb ends] [tunnel ends]
    """
  expect advice(text, 5) == [
    """
      [km 1] [water] [tunnel ends]
      %% Fill up: 15 km to water at km 16
      %%   15 km of it is sand
      %%   6 km of it is descent
      %%   5.5 km of it is gravel
      %%   1 km of it is climb
      """,
    "%% Gaps longer than 5 km: 1",
  ]
}

test "equal kinds go by the character codes of the names that I'm told" {
  written = "𝔞 ｚ песок éboulis zigzag descent dam climb 4x4".words().list()
  marks = written.map(name => "[{name} *]").join(" ")
  text =
    "[km 0] [start] {marks.replace("*", "begins")}\n[km 1] [finish] {marks.replace("*", "ends")}"
  names = advice(text, 0)[0].lines().filter_map(line => line.strip_prefix("%%   1 km of it is "))
  expect names.join(" ") == "4x4 climb dam descent zigzag éboulis песок ｚ 𝔞"
}

test "the longest route that can be written is measured exactly" {
  far = "9223372036854775.807"
  text = """
    [km 0] [start] [sand begins]
    [km 1] [sand ends]
    [km 1] [sand begins]
    [km {far}] [finish] [sand ends]
    """
  expect advice(text, 0)[0].ends_with("at km {far}\n%%   {far} km of it is sand")
}
