// The words that the tests expect the program to know. They're listed apart from its own on
// purpose, so that one slip can't change both.
const misleading_text = """
  left right lefthand righthand leftmost rightmost clockwise anticlockwise counterclockwise
  up down uphill downhill upstream downstream upriver downriver rise rises rising drops dropping
  climb climbs climbed climbing ascent ascents ascend ascends ascended ascending
  descent descents descend descends descended descending
  before after ahead behind beyond past next previous last first later earlier until till
  toward towards forward forwards onward onwards backward backwards
  then second third
  headwind headwinds tailwind tailwinds
  leftward leftwards leftbound rightward rightwards rightbound
  upward upwards upbound downward downwards downbound
  north northward northwards northbound northerly
  south southward southwards southbound southerly
  east eastward eastwards eastbound easterly
  west westward westwards westbound westerly
  northeast northeastward northeastwards northeastbound northeasterly
  northwest northwestward northwestwards northwestbound northwesterly
  southeast southeastward southeastwards southeastbound southeasterly
  southwest southwestward southwestwards southwestbound southwesterly
  """
pub const units_text = """
  km kms kilometre kilometres kilometer kilometers mi mile miles
  metre metres meter meters yd yds yard yards ft feet
  """

// These mislead only in capitals, and where no letter or digit touches them.
pub const shorthand: List<Text> = ["L", "R", "N", "S", "E", "W", "NE", "NW", "SE", "SW"]

// These mislead only in an end of a from-to mark.
pub const end_words: List<Text> = ["start", "finish", "beginning", "end"]

// And these only in a road's name.
pub const road_words: List<Text> = ["to", "at"]

const month_names = """
  january february march april may june july august september october november december
  """

pub const month_spellings: List<Text> =
  month_names.words().list().flat_map(name => [Text(name), Text(name[..3])]) + ["sept"]

// Any of the stems can take any of the endings, or stand alone.
pub table Family | stems: Str                                | endings: Str {
  sides          | "left right"                              | "s most ward wards hand hander handers"
  hills          | "uphill downhill ascent descent"          | "s"
  ways           | "up down"                                 | "hill slope stream river wind ward wards"
  slopes         | "climb ascend descend"                    | "s ed ing"
  inclines       | "incline decline"                         | "s d"
  drops          | "drop"                                    | "s ped ping"
  rises          | "rise"                                    | "s n"
  falls          | "fall"                                    | "s ing en"
  irregular      | "rising rose fell inclining declining"    | ""
  compass        | "north south east west"                   | "ern ernmost most erly ward wards bound"
  corners        | "northeast northwest southeast southwest" | "ern ernmost most erly ward wards bound"
  after          | "after"                                   | "ward wards"
  before         | "before"                                  | "hand"
  ranks          | "first last previous"                     | "ly"
  counts         | "then second third"                       | ""
}

pub fn Family.forms(self) -> List<Text> {
  var forms = List<Text>()
  for stem in @stems.words() {
    forms.push(stem)
    for ending in @endings.words() { forms.push("{stem}{ending}") }
  }

  forms
}

pub const misleading: List<Text> = "{misleading_text} {units_text}".words().map(word => Text(word))
  + Family.all.flat_map(family => family.forms())

pub type Case = lower | capitalized | upper

pub fn Case.spelling(self, word: Str) -> Text {
  match self {
    :lower => word
    :capitalized => word[..1].upper_ascii() + word[1..]
    :upper => word.upper_ascii()
  }
}
