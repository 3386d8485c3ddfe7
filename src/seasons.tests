import ./helpers { mistake_in, refused_at }
import ./notes
import ./word_lists { Case, month_spellings }

test "a season in brackets is refused" {
  expect mistake_in("""
    [km 0] [start]
    [km 20] Shop.
    [km 50] [water: only [from mid-May to Oct]]
    [km 100] [finish]
    """)
    == "3: [from mid-May to Oct] looks like a season, and its ends would swap. Leave out the brackets"
}

test "a from-to mark is refused between any two months, however they're spelled" {
  case = each(Case.all)
  for one in month_spellings {
    for other in month_spellings {
      season = "[from {case.spelling(one)} to {case.spelling(other)}]"
      expect (season, refused_at("[km 0] [start]\n[km 1] [finish] {season}")) == (season, 2)
    }
  }
}

test "a month is a word of its own, and one in just one end makes no season" {
  (form, is_month) = each(
    ("mid-*", true),
    ("late * or so", true),
    ("1*2027", true),
    ("(*.)", true),
    ("*’s", true),
    ("*o", false),
    ("a*", false),
    ("*é", false),
    ("Ж*", false),
  )
  for month in month_spellings {
    name = form.replace("*", month)
    for (from, to) in [(name[..], "May"), ("May", name[..])] {
      text = "[km 0] [start] [from {from} to {to}]\n[km 1] [finish]"
      expect (text, refused_at(text)) == (text, if is_month { 1 } else { none })
    }

    for other in ["Ely", "km 1", "the start", "Janu", "Octo"] {
      text = "[km 0] [start] [from {name} to {other}] [from {other} to {name}]\n[km 1] [finish]"
      expect (text, refused_at(text)) == (text, none)
    }
  }
}

test "a season is refused at its own line wherever it stands, and is kept once its brackets go" {
  // Each * is somewhere for a season, on a line of its own.
  slots = """
    Title *.
    [km 0] [start] *
    [water: *] [gravel begins: soft
    *] and
    *

    Lake *.
    [km 5] [gravel ends] [finish] [maybe water: [left],
    only *]

    Good luck *
    """.split_text("*")
    .list()
  slot = each(1..slots.size)
  (above, below) = (slots[..slot].join("*"), slots[slot..].join("*"))
  for season in ["from May to October", "from May\nto October"] {
    expect refused_at("{above}[{season}]{below}") == above.count("\n") + 1
    expect notes.reversed("{above}{season}{below}", 1).contains(season)
  }
}
