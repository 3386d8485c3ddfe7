// The command's own lines, tried on what it really prints. Little here knows their forms.
import unicode
import ./helpers { mistake_in, refused_at, told }
import ./notes

const not_printed =
  "the command doesn't print this %% line, and would lose it. Put your words on a line without %%"

test "a rider's words on a %% line are refused" {
  expect mistake_in("""
    [km 0] [start]
    %% Longest gaps without water:

    [km 20] [water] Tap after the bridge.
    %% Check, not reversed: "after" dry in August

    [km 50] [finish]
    """)
    == "5: {not_printed}"
  expect mistake_in("[km 0] [start]\n%% Ask for Aziz at the homestay\n[km 50] [finish]\n")
    == "2: {not_printed}"
}

test "a line that's added just below a flag stays with its place" {
  text = """
    [km 0] [start]

    [km 20] [water] Tap after the bridge.
    %% Check, not reversed: "after"
    Boil it.

    [km 50] [finish]

    %% Reversed route: 50 km, 1 water stop.
    %% Longest gaps without water:
    %%   30 km, from water at km 20 to the finish at km 50
    %%   20 km, from the start at km 0 to water at km 20
    """
  expect told(text) == [
    "[km 0] [start]",
    "[km 30] [water] Tap after the bridge.\nBoil it.\n%% Check, not reversed: \"after\"",
    "[km 50] [finish]",
  ]
}

test "an earlier summary is dropped, and what was written below it is kept" {
  expect told("[km 0] [start]\n[km 1] [finish]\n\n%% Reversed route: 1 km, 0 water stops.\nP.S.")
    == ["[km 0] [start]", "[km 1] [finish]", "P.S.\n%% Check, not reversed: \"S\""]
}

// Reversing these prints every form of line, and flags every kind of word.
const sample = """
  [km 0] [start]
  [km 2.5] [water] A tap 50 m after the Left bend [from 1,200", to (7)].
  [km 9] [water] [climb begins] [Песок begins] Hut.
  [km 12] [maybe water] Dogs [from km 12 to the finish].

  Sand [from the ford to km 19.5].
  [km 20] [finish] [climb ends] [песок ends]
  """

// The totals have another form where no place is doubtful.
fn printed_lines() -> List<Text> {
  text = sample.replace("[maybe water]", each("[maybe water]", "Dry."))
  notes.reversed(text, 3, 0).lines().map(line => Text(line))
}

// Puts the addition at each position in each of the command's lines.
fn expect_refused_everywhere(addition: Str) {
  lines = printed_lines()
  for index, line in lines {
    if not line.starts_with("%%") { continue }
    for at in 2..=line.size {
      if at < line.size and line[at] is 0x80..=0xbf { continue }
      var changed = copy lines
      changed[index].insert(at, addition)

      // A word that's joined to a name at the line's end makes the name of another stretch.
      is_renamed = addition == "dry " and at == line.size and line.contains(" km of it is ")
      wanted: Int? = if is_renamed { none } else { index + 1 }
      expect (changed[index], refused_at(changed.join("\n"))) == (changed[index], wanted)
    }
  }
}

test "words that are added anywhere in one of the command's lines are refused, at that line" {
  expect_refused_everywhere(
    each(" dry", "dry ", " dry in August", ", \"dry\"", ", \"dry in 2026\"", " (сухо)", " [water]")
  )
}

test "any words on a %% line are refused, alone or after one of the command's" (words: Text) {
  addition = unicode.words(words).join(" ")
  if addition.is_empty() { return }
  lines = printed_lines()
  for index, line in lines {
    var changed = copy lines
    changed[index] = if line.starts_with("%%") { "{line} {addition}" } else { "%% {addition}!" }
    expect refused_at(changed.join("\n")) == index + 1
  }
}

test "the command's lines are accepted, even with spaces or a CR at the end" {
  ending = each("", " \t", "\r")
  expect refused_at(printed_lines().map(line => line + ending).join("\n")) is none
}

test "a line that's only like the command's is refused" {
  line = each(
    "%%",
    "%% Check, not reversed:",
    "%% Check, not reversed: \"\"",
    "%% Check, not reversed: \"left\", \"left\"",
    "%% Check, not reversed: \"left\", \"10:30\"",
    "%% Check, may be about this hut[1]: the words at km 4",
    "%% Check, may be about this uphill: the words at km 4",
    "%% Check, may be about this gravel: the words at km forty",
    "%% Check, may apply from km 4: the words above km 5",
    "%% Check, may apply from km 4: the mines at km 5",
    "%% Check, may apply from km 4.0: the words at km 5",
    "%% Check, may apply from km 4 the words at km 5",
    "%% Check, may apply from the start: the words at km 5",
    "%% Reversed route: 5 km",
    "%% Reversed route: 5 km, no water stops.",
    "%% Reversed route: 5 km, -1 water stops.",
    "%% Reversed route: 5 km, 1 water stop, 0 doubtful.",
    "%% Reversed route: 5 km, 1 water stop, 1000 doubtful.",
    "%% Reversed route: 5 km, 2 doubtful.",
    "%% Fill full: 5 km to water at km 5",
    "%% Start up: 5 km to water at km 5",
    "%% Fill up: 5 km to the start at km 5",
    "%% Fill up: 5 km to maybe water at km 5",
    "%% Fill up: 90 km to the finish at km 90, take 8 litres",
    "%%   5 km of it is uphill",
    "%%   5 km of it is Gravel",
    "%%   5 km of it is loose gravel",
    "%%   5 km of it is gravel:",
    "%% 5 km of it is gravel",
    "%%   water at km 5",
    "%%   maybe water at km 5.0",
    "%% Gaps longer than 70.50 km: 0",
    "%% Gaps longer than 60 km: none",
    "%%   5 km, from Osh at km 0 to the finish at km 5",
    "%%   5 km, from the finish at km 0 to the start at km 5",
  )
  expect refused_at("{line}\n" + printed_lines().join("\n")) == 1
}

test "a stretch of any name is pointed to and measured by lines that can be read again" (
  drawn: Text,
) {
  // With a space, a colon or a bracket in it, the mark would be another one.
  word = unicode.split_where(drawn, c => c.is_space() or c is ':' | '[' | ']').join("")
  name = each("", "İ", "ΟΔΟΣ", "water", "maybe", "to", "%%", "\"a\",") + word
  text = "[km 0] [start] [{name} begins] Hut.\n\n[km 9] [{name} ends] [finish]"
  once = notes.reversed(text, 3, 0) catch _ { return }
  expect once.count("\n%% Check, may be about this ") == 1
  expect once.count("\n%%   9 km of it is ") == 1
  expect notes.reversed(notes.reversed(once, 3), 3, 0) == once
}
