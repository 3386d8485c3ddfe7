// Mistakes are refused, and nothing else is: the proofs would hold if everything were refused. This
// tries every small arrangement of marks against a plain reading of README.md and NOTES.md.
import ./helpers { refused_at }

table Mark       | text: Str {
  km_1           | "[km 1]"
  km_2           | "[km 2]"
  plus_0         | "[+0 km]"
  plus_1         | "[+1 km]"
  start          | "[start]"
  turn           | "[turn left]"
  finish         | "[finish]"
  gravel_begins  | "[gravel begins]"
  gravel_ends    | "[gravel ends]"
  climb_begins   | "[climb begins]"
  climb_ends     | "[climb ends]"
  descent_begins | "[descent begins]"
  descent_ends   | "[descent ends]"
  water          | "[water]"
  maybe_water    | "[maybe water]"
  from_to        | "[from km 1 to km 3]"
}

type Marks = List<Mark>

const stretch_marks: List<(Mark, Mark)> = [
  (:gravel_begins, :gravel_ends),
  (:climb_begins, :climb_ends),
  (:descent_begins, :descent_ends),
]

fn count_in(paragraphs: [Marks], mark: Mark) -> Int {
  paragraphs.sum(marks => marks.count(each => each == mark))
}

fn is_distance(mark: Mark) -> Bool { mark is :km_1 | :km_2 | :plus_0 | :plus_1 }

fn is_place(marks: Marks) -> Bool { marks.any(is_distance) }

fn km_reached(paragraphs: [Marks]) -> Int {
  var km = 0
  for mark in paragraphs.flat_map(marks => marks) {
    if mark is :km_1 { km = 1 } else if mark is :km_2 { km = 2 } else if mark is :plus_1 { km += 1 }
  }

  km
}

// Whether the last of these paragraphs can follow the others.
fn can_follow(paragraphs: [Marks]) -> Bool {
  (above, marks) = (paragraphs[..paragraphs.size - 1], paragraphs[paragraphs.size - 1])
  if not is_place(marks) { return marks.all(mark => mark is :from_to) }

  is_first = not above.any(is_place)
  marks.count(is_distance) == 1
    and not (is_first and marks.any(mark => mark is :plus_0 | :plus_1))
    and km_reached(paragraphs) >= km_reached(above)
    and marks.has(:start) == is_first
    and marks.count(mark => mark is :start | :turn | :finish) <= 1
    and count_in(above, :finish) == 0
    and stretch_marks.all(((begins, ends)) => {
      marks.count(mark => mark == begins or mark == ends) <= 1
        and 0 <= count_in(paragraphs, begins) - count_in(paragraphs, ends) <= 1
    })
}

// Returns the index of the paragraph to blame, or none if the notes are sound.
fn first_mistake(paragraphs: [Marks]) -> Int? {
  for i in 0..paragraphs.size {
    if not can_follow(paragraphs[..i + 1]) { return i }
  }

  if count_in(paragraphs, :finish) == 0 { return paragraphs.find_last_where(is_place) else 0 }

  unended = stretch_marks.filter(
    ((begins, ends)) => count_in(paragraphs, begins) > count_in(paragraphs, ends)
  )
  beginnings =
    unended.filter_map(((begins, _)) => paragraphs.find_last_where(marks => marks.has(begins)))
  if not unended.is_empty() { return beginnings.min() }

  // The writer can't ride on from anywhere both uphill and downhill.
  for i in 1..paragraphs.size {
    above = paragraphs[..i]
    if km_reached(paragraphs[..i + 1]) > km_reached(above)
        and count_in(above, :climb_begins) > count_in(above, :climb_ends)
        and count_in(above, :descent_begins) > count_in(above, :descent_ends) {
      return above.find_last_where(marks => marks.has(:climb_begins) or marks.has(:descent_begins))
    }
  }

  if paragraphs.filter(is_place)[0].has(:km_1) and km_reached(paragraphs) >= 3 { return none }
  paragraphs.find_where(marks => marks.has(:from_to))
}

// Returns whether the notes are sound.
fn check(paragraphs: [Marks]) -> Bool {
  text = paragraphs.map(marks => "Words {marks.map(mark => mark.text).join(" ")}").join("\n\n")
  line = first_mistake(paragraphs).map(index => 2 * index + 1)
  expect (text, refused_at(text)) == (text, line)
  line is none
}

// Adds one of the choices to each paragraph, in every way, and returns how many of those are sound.
fn check_all(skeleton: [Marks], choices: [Marks]) -> Int {
  var sound = 0
  for way in 0..choices.size.pow(skeleton.size) {
    paragraphs = List.filled_by(
      skeleton.size,
      i => skeleton[i] + choices[way / choices.size.pow(i) % choices.size],
    )
    if check(paragraphs) { sound += 1 }
  }

  sound
}

const places: List<Marks> = [[:km_1, :start], [:plus_1], [:plus_0], [:plus_1, :finish]]

test "distances are accepted just when each place has one, and they never go down" {
  choices: List<Marks> = [[], [:km_1], [:km_2], [:plus_0], [:plus_1], [:km_2, :plus_0]]
  expect check_all([[:start], [:from_to], [], [:finish]], choices) > 0
}

test "starts, turns and finishes are accepted just where they belong" {
  choices: List<Marks> = [
    [],
    [:start],
    [:turn],
    [:finish],
    [:start, :finish],
    [:turn, :turn],
    [:finish, :turn],
  ]
  expect check_all([[:km_1], [:plus_1], [], [:plus_1]], choices) == 2
}

test "stretches are accepted just when their marks pair up" {
  choices: List<Marks> = [
    [],
    [:gravel_begins],
    [:gravel_ends],
    [:gravel_begins, :gravel_ends],
    [:gravel_ends, :gravel_begins],
    [:climb_begins, :gravel_ends],
    [:climb_ends, :gravel_begins],
    [:climb_ends],
  ]
  expect check_all(places, choices) > 0
}

// Each leg has three bits: whether it has any length, is a climb, and is a descent.
test "a climb and a descent are accepted together just where they share no ground" {
  leg_count = 4
  var sound = 0
  for way in 0..8.pow(leg_count) {
    var paragraphs: List<Marks> = [[:km_1, :start]], was_on = [false, false]
    for leg in 0..=leg_count {
      bits = way / 8.pow(leg) % 8
      is_on = [bits / 2 % 2 == 1, bits / 4 == 1]
      for i, (begins, ends) in stretch_marks[1..] {
        if is_on[i] != was_on[i] {
          paragraphs[leg].push(if is_on[i] { begins } else { ends })
        }
      }

      was_on = is_on
      if leg < leg_count {
        paragraphs.push([if bits % 2 == 1 { :plus_1 } else { :plus_0 }])
      }
    }

    paragraphs[leg_count].push(:finish)
    if check(paragraphs) { sound += 1 }
  }

  expect sound == 7.pow(leg_count)
}

test "a climb and a descent are compared after the other marks, and before a from-to distance" {
  slopes: List<Marks> = [
    [:km_2, :start, :climb_begins],
    [:plus_1, :descent_begins],
    [:plus_1, :climb_ends],
    [:plus_1, :descent_ends, :finish],
  ]
  var paragraphs = copy slopes
  paragraphs[each(0..4)].push(each(Mark.all))
  expect not check(paragraphs)
}

test "of several mistakes, the first is reported" (added: List<(u8, Mark)>, dropped: u8?) {
  var paragraphs: List<Marks> = [[]] + places[..2] + [[]] + places[2..] + [[]]
  if dropped is some(at) { _ = paragraphs[Int(at) % paragraphs.size].pop() }
  for (at, mark) in added.first_items(5) { paragraphs[Int(at) % paragraphs.size].push(mark) }
  _ = check(paragraphs)
}
