import ./helpers { mistake_in }

fn words(text: Str) -> Part { :phrase(:words(text)) }

fn rewritten(text: Str) -> List<Text> { read(text).map(paragraph => written(paragraph.parts)) }

test "marks are found among the words" {
  expect read("At [km 12.5], tea.")
    == [Paragraph { line: 1, parts: [words("At "), :at(12.5), words(", tea.")] }]
}

test "a mark may be in capitals, loosely spaced, or wrapped" {
  expect rewritten("At [ KM\n\u{a0}012.500 ] and [+3 Km]") == ["At [km 12.5] and [+3 km]"]
}

test "a blank line ends a paragraph, and so does a line that begins with a distance" {
  text = "\u{feff}Title.\r\n[km 0] a\r\nb.\r\n  [+1 km] c\r\n \r\n\r\nd\r\ne [km 2]"
  expect rewritten(text) == ["Title.", "[km 0] a\nb.", "  [+1 km] c", "d\ne [km 2]"]
  expect read(text).map(paragraph => paragraph.line) == [1, 2, 4, 7]
}

test "doubled brackets are words" {
  expect read("[[sic]] [[[km 1]]]")[0].parts == [words("[[sic]] [["), :at(1), words("]]")]
}

test "a broken mark is refused, with its line" {
  expect mistake_in("a\n\nb\n[km 1\n\nc]") == "4: a [ has no ] after it"
  expect mistake_in("[km\n1] km 2]") == "2: a ] has no [ before it"
  expect mistake_in("[mile 3]") == "1: [mile 3] isn't a mark. For plain brackets, write [[ and ]]"
}

test "a distance is never rounded or guessed at" {
  number = each("-1", "+1", "1,200", "1.2345", "ten", "2e1", "1.5E-1", "9223372036854776")
  mark = each("[km {number}]", "[from km {number} to a]", "[water: [from a to km {number}]]")
  expect mistake_in(mark) == "1: \"{number}\" isn't a distance such as 12 or 12.345"
  expect mistake_in("[+{number} km]") == mistake_in(mark)
  expect mistake_in("[+ km]") == "1: \"\" isn't a distance such as 12 or 12.345"
}

type Key = Int where 0 <= it < 10

test "a distance that's accepted has only digits and a point, and is the number that they spell" (
  keys: List<Key>,
) {
  number = keys.first_items(7).map(key => "0179..eE-+"[key..key + 1]).join("")
  paragraphs = read("[km {number}]") catch _ { return }
  (whole, rest) = number.cut('.')
  fraction = (rest else "").pad_end(3, '0')
  expect fraction[3..].bytes.all(byte => byte == '0')
  expect paragraphs[0].parts is [:at(km)] and "{whole}{fraction[..3]}".parse_digits(10) == km.units
}

test "a from-to mark has exactly two ends" {
  expect rewritten("[From Sary  Tash TO Osh]") == ["[from Sary Tash to Osh]"]
  expect mistake_in(each("[from Osh]", "[from to Osh]", "[from a to]", "[from a to b to c]"))
    == "1: write [from PLACE to PLACE], with just one \"to\""
}

test "an end is a distance only if it's km and one more word" {
  expect read("[from kM\n012.50 to km 3 post]")[0].parts
    == [:phrase(:from_to(:at(12.5), :named("km 3 post")))]
  name = each("km", "30", "30 km", "+3 km", "km30", "mile 3")
  expect read("[from {name} to km 0]")[0].parts == [:phrase(:from_to(:named(name), :at(0)))]
}

test "half a turn isn't a mark" {
  label =
    each("", "turn", "turn left onto", "onto M41", "left onto M41", "turn left at", "start on")
  expect mistake_in("[{label}]") == "1: [{label}] isn't a mark. For plain brackets, write [[ and ]]"
}

test "half a mark for doubtful water isn't a mark" {
  label =
    each("maybe", "water maybe", "maybe maybe water", "maybe water on the way", "maybe finish")
  expect mistake_in("[{label}]") == "1: [{label}] isn't a mark. For plain brackets, write [[ and ]]"
}

test "a warning is kept as it's written, and may hold a side" {
  expect read("[Gravel begins: NB: a\n drop, [left]]")[0].parts
    == [:begins(:other("gravel"), [:words(" NB: a\n drop, "), :side(:left)])]
}

test "a remark that would be lost, or that swallows a mark, is refused" {
  expect mistake_in("[gravel ends: at last]")
    == "1: [gravel ends] can't have a remark after a colon"
  expect mistake_in("[gravel begins: deep\n[km 5]]") == "1: a [ has no ] before the next mark"
  expect mistake_in("[gravel begins: [left: x]]") == "1: a [ has no ] after it"
}

test "plain brackets after a colon are refused, without advice to double them" {
  mark = each("water", "gravel begins")
  expect mistake_in("a\n[{mark}: by the [[old]] mill]")
    == "2: plain brackets can't stand inside a mark. Write ( and )"
}

test "wherever plain brackets are refused, the message says what will be accepted" {
  slot = each(
    "*",
    "[water: *]",
    "[water: [left] * [right]]",
    "[gravel begins: a *.]",
    "[start on *]",
    "[turn left onto the * road]",
    "[from * to b]",
    "[water: [from a to * b]]",
  )
  var text = slot.replace("*", each("[old]", "[[old]]"))
  for _ in 0..2 {
    message = mistake_in(text)
    if message.ends_with("[[ and ]]") { text = slot.replace("*", "[[old]]") }
    if message.ends_with("( and )") { text = slot.replace("*", "(old)") }
  }

  expect read(text) succeeds
}

test "of a rider's %% line and a broken mark, the earlier is reported" {
  gap = each("\n", "\n\n")
  expect mistake_in("[mile 3]{gap}%% Mine").starts_with("1: [mile 3] isn't a mark")
  expect mistake_in("%% Mine{gap}[mile 3]") == "1: {stray(1).message}"
  expect mistake_in("%% Mine]{gap}%% Mine too") == "1: {stray(1).message}"
  expect mistake_in("[water: a\n%% tap]") == "2: {stray(2).message}"
}
