// Which words are flagged: direction words, units, shorthand, and then those that mislead only in
// a from-to mark or a road's name. src/own_words.tests tries them all in arbitrary prose.
import ./helpers { expect_told, mistake_in, told, with_flag }
import ./notes
import ./word_lists { Case, Family, end_words, misleading, road_words, shorthand }

test "unmarked direction words are left as written, and flagged below their paragraph" {
  text = """
    Heading south.
    [km 0] [start on M41 north] Left, then left, then left. [gravel begins: worst after the ford]

    Shop at km 3, on the [left].
    [km 5] [finish] [gravel ends] [water: uphill of the road]
    """
  expect told(text) == [
    "Heading south.\n%% Check, not reversed: \"south\"",
    "[km 0] [start on M41 north] [gravel begins: worst after the ford] [water: uphill of the road]\n"
      + "%% Check, not reversed: \"north\", \"after\", \"uphill\"",
    "Shop at km 3, on the [right].\n%% Check, not reversed: \"km\"",
    "[km 5] [finish] Left, then left, then left. [gravel ends]\n"
      + "%% Check, not reversed: \"Left\", \"then\", \"left\"",
  ]
}

test "each direction word and unit is flagged, however it's capitalized" {
  case = each(Case.all)
  for listed in misleading {
    word = case.spelling(listed)
    expect_told("[km 0] [start] ({word})\n[km 1] [finish] a{word} {word}a", [
      "[km 0] [start] a{word} {word}a",
      "[km 1] [finish] ({word})\n%% Check, not reversed: \"{word}\"",
    ])
  }
}

test "another form of a direction word is flagged, and can't name a stretch" {
  expect told("[km 0] [start]\n[km 5] Two lefts, with a shop afterwards.\n[km 9] [finish]")[1]
    == "[km 4] Two lefts, with a shop afterwards.\n"
      + "%% Check, not reversed: \"lefts\", \"afterwards\""
  expect mistake_in("[km 0] [start] [drop begins: 900 m]\n[km 9] [drop ends] [finish]")
    == "1: a stretch called \"drop\" can't be reversed. Use climb, descent or warning"
}

// This starts from how English builds words, and not from the list.
test "a direction word is flagged in each of its forms, and can't name a stretch that isn't reversed" {
  for word in each(Family.all).forms() {
    expect_told("[km 0] [start] {word}\n[km 1] [finish]", [
      "[km 0] [start]",
      with_flag("[km 1] [finish] {word}", [word]),
    ])
    stretch = "[km 0] [start] [{word} begins]\n[km 1] [{word} ends] [finish]"
    if word is not "climb" | "descent" { expect notes.reversed(stretch, 1) fails _ }
  }
}

test "a distance in metres is flagged, as one in kilometres is" {
  text = "[km 0] [start]\n[km 5] A spring in 500 m, and a shop in 800 metres.\n[km 9] [finish]"
  expect told(text)[1]
    == "[km 4] A spring in 500 m, and a shop in 800 metres.\n"
      + "%% Check, not reversed: \"m\", \"metres\""
}

// This starts from how riders give a length of road, and not from the list.
test "a length is flagged in any unit that's used on a road, however it's spelled" (number: u16) {
  names = "metre meter kilometre kilometer mile yard".words().list()
  symbols = "m k km kms mi yd yds ft feet".words().map(symbol => Text(symbol))
  case = each(Case.all)
  for unit in names.flat_map(name => [Text(name), "{name}s"]) + symbols {
    for joint in ["", " ", "-", "\u{a0}", "\n"] {
      remark = "A spring in {number}{joint}{case.spelling(unit)}."
      expect_told("[km 0] [start]\n[km 1] [finish] {remark}", [
        with_flag("[km 0] [start] {remark}", [case.spelling(unit)]),
        "[km 1] [finish]",
      ])
    }
  }
}

test "cue-sheet shorthand is flagged, and the list goes no further" {
  text = """
    [km 0] [start]
    [km 10] Keep L at the fork, then take the second track NE.
    [km 20] Shop on the E40 sells 5L bottles, above the upper ford.
    [km 50] [finish] [water: Third house on the R]
    """
  expect told(text) == [
    "[km 0] [start] [water: Third house on the R]\n%% Check, not reversed: \"Third\", \"R\"",
    "[km 30] Shop on the E40 sells 5L bottles, above the upper ford.",
    "[km 40] Keep L at the fork, then take the second track NE.\n"
      + "%% Check, not reversed: \"L\", \"then\", \"second\", \"NE\"",
    "[km 50] [finish]",
  ]
}

test "of all one or two letters, just the shorthand in capitals is flagged, where nothing touches it" {
  letters = "ABCDEFGHIJKLMNOPQRSTUVWXYZ".char_list().map(letter => "{letter}")
  case = each(Case.all)
  for one in letters {
    for other in [""] + letters {
      word = case.spelling("{one}{other}".lower_ascii())
      is_flagged = shorthand.has(word) or misleading.has(word.lower_ascii())
      expect_told("[km 0] [start]\n[km 1] [finish] {word}", [
        with_flag("[km 0] [start] {word}", if is_flagged { [word] } else { [] }),
        "[km 1] [finish]",
      ])
    }
  }
}

test "shorthand is flagged beside anything but a letter or a digit" {
  (neighbor, is_flagged) = each(
    ("/", true),
    ("-", true),
    (".", true),
    ("’", true),
    ("[[", true),
    (" 5 ", true),
    ("5", false),
    ("٣", false),
    ("x", false),
    ("é", false),
    ("Ж", false),
  )
  for word in shorthand {
    for prose in ["{neighbor}{word}", "{word}{neighbor}"] {
      expect_told("[km 0] [start]\n[km 1] [finish] {prose}.", [
        with_flag("[km 0] [start] {prose}.", if is_flagged { [word] } else { [] }),
        "[km 1] [finish]",
      ])
    }
  }
}

test "the writer's own words in a from-to mark are kept, and flagged in the order that they're printed" {
  text = """
    [km 0] [start]
    [km 5] Mud [from the shop on the left to the 30 km post].
    [km 40] [finish] Notes [from Osh to Mady].
    """
  expect told(text) == [
    "[km 0] [start] Notes [from Mady to Osh].",
    "[km 35] Mud [from the 30 km post to the shop on the left].\n"
      + "%% Check, not reversed: \"km\", \"left\"",
    "[km 40] [finish]",
  ]
}

test "a number that's left as it was in a from-to mark is flagged" {
  expect told("[km 0] [start]\n[km 5] Roadworks [from km 30 to 42].\n[km 100] [finish]")[1]
    == "[km 95] Roadworks [from 42 to km 70].\n%% Check, not reversed: \"42\""
}

// Ways to give a distance that the program doesn't recalculate. The * is the number.
const loose_distances: List<Text> = [
  "*", "+*", "~*", "(*)", "c.*", "*ish", "about *", "* or so", "the * post", "*-99", "* km", "km*",
  "km * or so", "mile *",
]

test "a distance that a from-to mark keeps as it was has its number or its unit flagged" (
  whole: u16,
  fraction: u8?,
) {
  number = if fraction is some(digits) { "{whole}{each(".", ",")}{digits}" } else { "{whole}" }
  for spelling in loose_distances {
    end = spelling.replace("*", number)
    for slot in ["*", "[water: *]", "[gravel begins: *]\n[km 2] [gravel ends]"] {
      for mark in ["[from km 1 to {end}]", "[from {end} to km 1]", "[from {end} to Osh]"] {
        text = "[km 0] [start] {slot.replace("*", mark)}\n[km 9] [finish]"
        (above, some(flag)) = notes.reversed(text, 1).cut_text("\n%% Check, not reversed: ")
          else panic("nothing is flagged in {mark}")
        expect above.lines().last()?.contains(end) == true
        expect [number, "km", "mile"].any(
          word => end.contains(word) and flag.lines()[0].contains(word)
        )
      }
    }
  }
}

test "any other end that speaks of a start or a finish is kept and flagged, though prose isn't" {
  text = """
    [km 0] [start]
    [km 20] Mud [from the start of the lake to the End]. We finish at the end of the day.
    [km 100] [finish] Dogs [from the beginning to Finish Hill].
    """
  expect told(text) == [
    "[km 0] [start] Dogs [from Finish Hill to the beginning].\n"
      + "%% Check, not reversed: \"Finish\", \"beginning\"",
    "[km 80] Mud [from the End to the start of the lake]. We finish at the end of the day.\n"
      + "%% Check, not reversed: \"End\", \"start\"",
    "[km 100] [finish]",
  ]
}

test "a word for an end of the route is flagged in an end of a from-to mark, and nowhere else" {
  word = each(Case.all).spelling(each(end_words))
  slot = each("*", "[water: *]")
  for name in ["{word} line", "a {word}", "the the {word}", "the {word}.", "dead-{word}"] {
    (there, back) =
      (slot.replace("*", "[from Osh to {name}]"), slot.replace("*", "[from {name} to Osh]"))
    expect_told("[km 0] [start]\n[km 1] [finish] {there}", [
      with_flag("[km 0] [start] {back}", [word]),
      "[km 1] [finish]",
    ])
  }

  elsewhere = slot.replace("*", "The {word} [from {word}s to re{word}].")
  expect_told("[km 0] [start on the {word}]\n[km 1] [finish] {elsewhere}", [
    "[km 0] [start on the {word}] {slot.replace("*", "The {word} [from re{word} to {word}s].")}",
    "[km 1] [finish]",
  ])
}

test "\"to\" and \"at\" are flagged in a road's name, where it's printed, and not in prose" {
  text = """
    Notes [from March to Ely].

    [km 0] [start on Toktogul Street]
    [km 10] [turn left onto M41 at the mosque]
    [km 60] Stop at the shop to eat, and [turn right onto the road To Murghab].
    [km 100] [finish] Open from May to October.
    """
  expect told(text) == [
    "Notes [from Ely to March].",
    "[km 0] [start on the road To Murghab] Open from May to October.\n"
      + "%% Check, not reversed: \"To\"",
    "[km 40] Stop at the shop to eat, and [turn left onto M41 at the mosque].\n"
      + "%% Check, not reversed: \"at\"",
    "[km 90] [turn right onto Toktogul Street]",
    "[km 100] [finish]",
  ]
}

test "a word that ties a road to a place is flagged in any mark that names the road" {
  word = each(Case.all).spelling(each(road_words))
  (turn, back) =
    each(("turn left", "turn right"), ("bear right", "bear left"), ("go straight", "go straight"))
  for (form, is_flagged) in [
    ("*", true),
    ("M41 * Osh", true),
    ("*-Bashy", true),
    ("*m x*", false),
  ] {
    road = form.replace("*", word)
    flags: List<Text> = if is_flagged { [word] } else { [] }
    expect_told("[km 0] [start on {road}]\n[km 1] [{turn} onto {road}]\n[km 3] [finish] {road}", [
      with_flag("[km 0] [start on {road}] {road}", flags),
      with_flag("[km 2] [{back} onto {road}]", flags),
      "[km 3] [finish]",
    ])
  }
}
