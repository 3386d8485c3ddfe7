import ./helpers { told, words_by_paragraph }
import ./notes

test "a mark is kept on one line, apart from what follows its colon" {
  text = """
    [km 0] [start on Lenin Avenue] in Osh.
    [km 4] At the mosque, [turn left onto M41]. There's [water on the right: a tap by the gate].
    [km 61] [finish]
    """
  expect told(text, 32).join("\n\n") == """
    [km 0] [start on M41]

    [km 57] At the mosque,
    [turn right onto Lenin Avenue].
    There's [water on the left: a
    tap by the gate].

    [km 61] [finish] in Osh.
    """
}

test "a line may be just as long as the width, in code points" {
  text = """
    [km 0] [start]
    [km 5] Tea and bread here

    [km 6] Tea and breads here

    [km 7] Shop by a dam

    [km 8] Shop by a gate.
    [km 9] Ош базар, чай бар.
    [km 10] [finish]
    """
  expect told(text, 20).join("\n\n") == """
    [km 0] [start]

    [km 1] Ош базар, чай
    бар.

    [km 2] Shop by a
    gate.

    [km 3] Shop by a dam

    [km 4] Tea and
    breads here

    [km 5] Tea and bread
    here

    [km 10] [finish]
    """
}

test "a word or a mark that's too long is never cut" {
  text = """
    [km 0] [start on the old Pamir Highway] by the depot.
    [km 12] See example.org/pamir/homestays-and-shops for beds.
    [km 30] [finish]
    """
  expect told(text, 24).join("\n\n") == """
    [km 0]
    [start on the old Pamir Highway]

    [km 18] See
    example.org/pamir/homestays-and-shops
    for beds.

    [km 30] [finish] by the
    depot.
    """
}

test "a mark within a warning is kept on one line" {
  text = """
    [km 0] [start]
    [km 10] The [gravel begins: deep ruts [from km 12 to km 15], and a ditch on the [left] all the way].
    [km 20] The [gravel ends].
    [km 40] [finish]
    """
  expect told(text, 28).join("\n\n") == """
    [km 0] [start]

    [km 20] The [gravel begins:
    deep ruts
    [from km 25 to km 28], and a
    ditch on the [right] all the
    way].

    [km 30] The [gravel ends].

    [km 40] [finish]
    """
}

test "remarks are wrapped too, and keep their line breaks and their other spaces" {
  text = """
    Notes from a wet spring, by a slow rider.
    Short.
    Also short.

    [km 0] [start]

       Shepherds sell kumis here.  Their dogs  are all bark [[so they say]].

    [km 9] [finish]
    """
  expect told(text, 25).join("\n\n") == """
    Notes from a wet spring,
    by a slow rider.
    Short.
    Also short.

    [km 0] [start]

       Shepherds sell kumis
    here.  Their dogs  are
    all bark [[so they say]].

    [km 9] [finish]
    """
}

test "the command's own lines are printed whole, below all of their paragraph" {
  text = """
    [km 0] [start] [water]
    [km 20] The [climb begins: no shade at all until the pass].
    [km 45] The [climb ends]. [maybe water: a spring, dry by August]
    [km 70] There's [water on the left: a pump] just after the bridge, north of the school.
    [km 80] [finish]
    """
  expect notes.reversed(text, 1, carry: 40, width: 30) == """
    [km 0] [start]

    [km 10] There's
    [water on the right: a pump]
    just after the bridge, north
    of the school.
    %% Check, not reversed: "after", "north"
    %% Fill up: 70 km to water at km 80
    %%   25 km of it is descent
    %%   maybe water at km 35

    [km 35] The [descent begins:
    no shade at all until the
    pass]. [maybe water: a spring,
    dry by August]
    %% Check, not reversed: "until"

    [km 60] The [descent ends].

    [km 80] [finish] [water]

    %% Reversed route: 80 km, 2 water stops, 1 doubtful.
    %% Longest gaps without water:
    %%   70 km, from water at km 10 to water at km 80
    %% Gaps longer than 40 km: 1

    """
}

// A place is put between a start and a finish, where it's reversed into itself.
fn expect_wrapped(place: Str, lines: [Text]) {
  text = "[km 0] [start]\n\n{place}\n\n[km 10] [finish]"
  expect told(text, 20) == ["[km 0] [start]", lines.join("\n"), "[km 10] [finish]"]

  // The next rider gets the same words and marks, in the same paragraphs.
  again = notes.reversed(notes.reversed(text, 3, width: 20), 3)
  expect words_by_paragraph(again) == words_by_paragraph(notes.reversed(text, 3))
}

test "no new line begins with a distance, which would be refused or begin another paragraph" {
  expect_wrapped("The blue mosque at [km 5] has tea", ["The blue mosque", "at [km 5] has tea"])
  expect_wrapped("Tea and fresh bread. [km 5]", ["Tea and fresh", "bread. [km 5]"])
  expect_wrapped("Kyzyl-Korgon-bridge. [km 5] Tea", ["Kyzyl-Korgon-bridge. [km 5]", "Tea"])
  blank = each("\t", "\u{a0}", "\u{200b}", "\u{feff}", "\t \u{2060} ")
  expect_wrapped("Tea and fresh bread. {blank}[km 5]", ["Tea and fresh", "bread. {blank}[km 5]"])
}

test "a new line may have a distance further on, or begin with what only looks like one" {
  expect_wrapped("Tea and fresh bread. ([km 5])", ["Tea and fresh bread.", "([km 5])"])
  expect_wrapped("[km 5] Tea and bread [[km 5]]", [
    "[km 5] Tea and bread",
    "[[km 5]]",
    "%% Check, not reversed: \"km\"",
  ])
  expect_wrapped("Tea and fresh bread. [water] [km 5]", ["Tea and fresh bread.", "[water] [km 5]"])
}

test "no new line begins with the writer's %%, which would be refused or dropped" {
  expect_wrapped("[km 5] Tea and bread %% good", ["[km 5] Tea and", "bread %% good"])
  expect_wrapped("[km 5] [water: a tap %%]", ["[km 5] [water: a", "tap %%]"])
  expect_wrapped("[km 5] Tea and bread %% Longest gaps without water:", [
    "[km 5] Tea and",
    "bread %% Longest",
    "gaps without water:",
  ])
  harmless = each("%", "% %", "\t%%", "5%%")
  expect_wrapped("[km 5] Tea and bread {harmless}", ["[km 5] Tea and bread", harmless])
}

test "no line is left blank, which would end the paragraph" {
  (blank, long) = (each("\t", "\u{a0}", "\u{3000}"), "Kyzyl-Korgon-bridge.")
  expect_wrapped("[km 5] Tea and bread {blank} {long}", ["[km 5] Tea and bread", "{blank} {long}"])
  expect_wrapped("[km 5]\n{blank} {long} Tea", ["[km 5]", "{blank} {long}", "Tea"])
  expect_wrapped("[km 5] Tea and bread \u{a0}\nTea", ["[km 5] Tea and", "bread \u{a0}", "Tea"])
}

test "other white space is no place to break, and may begin or end a line that has words" {
  blank = each("\t", "\u{a0}", "\u{3000}")
  expect_wrapped("[km 5] Tea and bread{blank}here", ["[km 5] Tea and", "bread{blank}here"])
  expect_wrapped("[km 5] Tea and bread {blank} here", ["[km 5] Tea and bread", "{blank} here"])
  expect_wrapped("[km 5] Tea and jam {blank} here", ["[km 5] Tea and jam {blank}", "here"])
}
