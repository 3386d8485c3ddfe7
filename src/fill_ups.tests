import ./notes

// The places that have advice below them, and the summary's last line.
fn advice(text: Str, carry: Km) -> List<Text> {
  output = notes.reversed(text, 1, carry)
  places = output.split_text("\n\n").filter(paragraph => {
    paragraph.contains("\n%% Fill up") or paragraph.contains("\n%% Start full")
  })

  places.map(paragraph => Text(paragraph)) + [Text(output.lines().last() else "")]
}

test "just the gaps that are longer are announced, however few are listed" {
  text = "[km 0] [start]\n[km 60.001] [water]\n[km 120.001] [water]\n[km 190.001] [finish]"
  expect advice(text, 60) == [
    "[km 0] [start]\n%% Start full: 70 km to water at km 70",
    "[km 130] [water]\n%% Fill up: 60.001 km to the finish at km 190.001",
    "%% Gaps longer than 60 km: 2",
  ]
  expect advice(text, 70) == ["%% Gaps longer than 70 km: 0"]
}

test "of several stops at one distance, I fill up at the last that I meet" {
  text = """
    [km 0] [start]
    [km 0] [water] E.
    [km 9] Dry.
    [km 9] [water] D after C.
    [km 9] [water] C.
    [km 20] [water] B.
    [km 20] [finish] A.
    """
  expect advice(text, 0) == [
    "[km 0] [water] B.\n%% Fill up: 11 km to water at km 11",
    "[km 11] [water] D after C.\n%% Check, not reversed: \"after\"\n%% Fill up: 9 km to water at km 20",
    "%% Gaps longer than 0 km: 2",
  ]
}

test "a route of no length has no gap to announce" {
  expect advice("[km 0] [start]\n[km 0] [finish]", 0) == ["%% Gaps longer than 0 km: 0"]
}
