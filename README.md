# reverse-route

Someone who rode the other way gave you their route notes. This command rewrites them for your
direction: distances count from your start, left and right swap, each turn names the road that you
enter, climbs become descents, and a stretch's warning comes where you meet it. It also lists the
longest gaps between water stops, can tell you where to fill up for them, and can wrap the notes to
fit a map holder.

## Running it

Build the command, and give it some notes. Run this from the project's top folder:

```sh
stet build
tmp/main <<'END'
[km 0] [start on Lenin Avenue] in Osh.
[km 4] At the mosque, [turn left onto M41]. There's [water on the right: a tap].
[km 24] The [climb begins: no shade]. Tea house after the bridge.
[km 61] The [climb ends] at the pass. [finish]
END
```

It prints the notes for the other direction:

```text
[km 0] The [descent begins: no shade] at the pass. [start on M41]

[km 37] The [descent ends]. Tea house after the bridge.
%% Check, not reversed: "after"

[km 57] At the mosque, [turn right onto Lenin Avenue]. There's [water on the left: a tap].

[km 61] [finish] in Osh.

%% Reversed route: 61 km, 1 water stop.
%% Longest gaps without water:
%%   57 km, from the start at km 0 to water at km 57
%%   4 km, from water at km 57 to the finish at km 61
```

Only the marks in square brackets are rewritten. The lines that begin with `%%` are the command's
own. It reads standard input unless you name a file, as this does with a longer sample:

```sh
tmp/main --gaps 10 --carry 60 --width 32 examples/osh-to-sary-tash.txt > tmp/mine.txt
```

- `--gaps N` lists the N longest gaps between water stops, in place of three.
- `--carry KM` says where to fill up, if you ride KM on your usual bottles.
- `--width N` wraps the notes to lines of N characters.

It exits with 1 for a mistake in the notes, which it reports with a line number, 2 for a wrong
option or unreadable input, and 3 if the output couldn't be written.

Read [Limits](#limits) before you ride by its notes.

## Marking up notes

Give each place a paragraph with one distance in it. One with no distance is a remark, and stays
between the same two places, or at the top or the bottom.

A paragraph ends at a blank line. A line that begins with a distance needs no blank line above it if
the line above also begins with a distance, or ends in `.`, `!` or `?`. Otherwise the notes are
refused, since it may be the rest of a sentence: add a blank line, or join the two.

| Mark | Meaning |
|-|-|
| `[km 12.5]`, `[+3 km]` | The distance from the start, or from the place before |
| `[start]`, `[start on ROAD]`, `[finish]` | The first and the last place, which need them |
| `[turn left]`, `[bear left]`, `[turn sharp left]`, `[go straight]` | A junction. Each can end in `onto ROAD`, and can say `right` |
| `[water]`, `[water on the left]`, `[water: REMARK]` | A water stop, whatever its remark says. It can have both a side and a remark |
| `[maybe water]` | Water that you can't count on. It can have a side and a remark too |
| `[climb begins]`, `[climb begins: WARNING]`, `[climb ends]` | A stretch. The same goes for `descent`, `gravel` or another single word, such as `tunnel`. Different kinds can overlap, apart from a climb and a descent |
| `[left]`, `[right]`, `[from A to B]` | These swap, in any paragraph or after the colon in a mark |
| `[from km 30 to km 42]`, `[from the ford to km 42]` | An end that's just `km` and one more word is a distance, and is recalculated |
| `[from the start to km 30]`, `[from km 80 to finish]` | An end that's just `start` or `finish`, with or without `the`, is that end of the route. The writer's start becomes `the finish`, and their finish `the start` |
| `[[`, `]]` | Plain brackets, outside a mark |

**Roads.** A road's name is kept as it's written, though it moves to the junction at the road's
other end. Put a landmark outside the brackets, and it stays at its junction.

**Water.** `[water: dry by August]` is still a stop, so write `[maybe water: dry by August]`. A
place that has that mark and no `[water]` is doubtful. It isn't a water stop, and doesn't end a gap.

**Stretches.** Put a warning after the colon, so that it moves to where the other rider enters the
stretch. Words outside the mark stay at their place. Notes in which a climb and a descent share more
than 0 km are refused, where the later one begins.

**From-to marks.** A distance in a from-to mark is counted as the places are, and has to lie on the
route, which includes the start and the finish. It doesn't make its paragraph a place, and needn't
be near it or in order. Any other end, such as `the 30 km post`, is the writer's own words.

**Seasons.** A season mustn't swap, so write `only from May to October` with no brackets. A from-to
mark is refused if each end has a month among its words: its English name, its first three letters
or "Sept", in either case. Anything but a letter ends a word, as in "mid-May".

## What the `%%` lines ask of you

These lines go below the paragraph that they're about, in the order that they have here. The summary
comes at the end of the notes.

### Check the words that weren't reversed

    %% Check, not reversed: "after"

This is a flag. The paragraph has a direction word or a unit outside any marked side or distance,
and it's left as the writer meant it, so work out what it means in your direction.

- L, R, N, S, E, W, NE, NW, SE and SW are flagged when they're in capitals and no letter or digit
  touches them, so not in "E40" or "5L".
- In a road's name, "to" and "at" are flagged too, as in `onto the road to Murghab` or `onto M41 at
  the mosque`, since the name has moved to another junction.
- In an end of a from-to mark, a number is flagged if that end has no unit. So are the words
  "start", "finish", "beginning" and "end", as in `the finish line`, though they aren't in prose.

### Read ahead for a stretch's warning

    %% Check, may be about this gravel: the words at km 40

You're entering a stretch, and what may be its warning is printed where you leave it, so read that
now. In `[gravel begins] Deep ruts.`, the words stay at their place. You get this line if the
writer's begin mark has no warning, and a letter or a digit follows it in its paragraph, outside any
mark.

### Read ahead for a from-to mark

    %% Check, may apply from km 58: the words at km 70

A from-to mark stays with its paragraph, so it can come after the ground that it names. Such a mark
is late, so read it now. The line is under the last place at or before the lowest distance that the
mark names.

For a paragraph with no distance, it says "the words below km 70", after the last place above it. At
the top of the notes, nothing is late. The lines are in the order of their marks, and none is
repeated.

### Fill up

    [km 30] [water: a shop]
    %% Fill up: 70 km to water at km 100
    %%   30 km of it is climb
    %%   19.5 km of it is gravel
    %%   maybe water at km 75

Take on more water here than you usually carry. With `--carry KM`, every gap that's longer than KM
is announced where it begins, whatever `--gaps` says. KM is written like the number in a distance
mark, and can be 0.

Of several stops at one distance, you fill up at the last that you meet. A start that isn't a water
stop has "Start full", and a gap that ends at a finish that isn't one runs to "the finish".

Each kind of stretch has its total within the gap, the longest first, and is named as you meet it.
Different kinds may cover the same ground, so they can add up to more than the gap. Last comes each
distance between the gap's ends that has a doubtful place.

### Plan by the summary

    %% Reversed route: 160 km, 4 water stops, 1 doubtful.
    %% Longest gaps without water:
    %%   70 km, from water at km 30 to water at km 100
    %%   60 km, from water at km 100 to water at km 160
    %%   30 km, from water at km 0 to water at km 30
    %% Gaps longer than 60 km: 1

Be ready to carry enough for the first gap in the list. Doubtful places are counted apart, if there
are any. The last line is there only with `--carry`, even if its count is 0.

### Leave these lines as they are

The command skips its own lines as if they weren't there, though they count in line numbers. So its
output can be reversed again for the next rider, and a line that you add just below a flag stays in
its paragraph. Put your own words on a line without `%%`. A `%%` line that has anything added, or
that the command doesn't print, is refused.

## Limits

**A wrapped sentence can put a mark at the wrong place.** If
`[km 5] Shop. At the mosque, [turn left] at` is one line and `[km 20]` begins the next, the turn is
put at km 5, with no warning. A line that ends in an abbreviation, such as "approx.", is taken to
end a sentence too.

**Flags can't catch everything that depends on the direction.** They come from a list of English
words (src/directions.stet), so "the road to Osh" in prose has none, and nor has "the upper ford".
The S in "P.S." gets a needless flag, and so does the "At" in "At-Bashy Road".

**A ligature or a soft hyphen hides a word from the flags.** Text that's copied from a PDF can have
them, as in "ﬁrst" with one character for the "fi". They also keep a month, or the start or the
finish in a from-to mark, from being recognized.

**Only `climb` and `descent` swap.** A slope under another name, such as `hill`, isn't reversed.

**You aren't pointed to every warning that's outside its mark.** You get no line for words before
the mark, as in `Deep ruts where the [gravel begins].`, for words in another paragraph, or for words
beside a mark that has a warning.

**Only a marked distance, the start or the finish makes a from-to mark late.** So
`[from the ford to km 42]` is pointed to by its km 42 alone, though you may reach the ford first.
You're never pointed to `[from the ford to the bridge]`, or to "for the next 12 km" in prose.

**A season is known only by an English month in each end.** So `[from spring to autumn]`,
`[from May to the snows]`, `[from dawn to dusk]` and months in another language are swapped with no
flag, and `[from Jan's farm to May Street]` is refused.

**A `%%` line is known only by its form.** The command can't notice a change that leaves a line
which it might have printed, such as `, "left"` added to a flag, or `gravel` changed to
`gravel/sand`.

## Fitting a map holder

`--width N` wraps the reversed notes to N characters, where N is a whole number, 20 or more. A
character is a Unicode code point. With `--width 32`:

    [km 57] At the mosque,
    [turn right onto Lenin Avenue].
    There's [water on the left: a
    tap by the gate].

A longer line is broken at the last place that leaves at most N on it, or else at its first, so a
long word or mark is never cut. The spaces at a break are dropped. The writer's own line breaks
stay, and the `%%` lines are printed whole, below their paragraph.

Any ordinary space is a place to break, except:
- Those that indent a line.
- Those inside a mark. In a warning or a water remark, the spaces after the colon do count, unless
  they're inside a mark within it.
- Those where the notes couldn't then be reversed again: the new line would begin with a place's
  distance or with `%%`, or a line would have only white space, such as a tab. So in
  `mosque at [km 5]`, "at" stays with the distance, even if the two are longer than N.

## What's proved, and what's tested

Reversing the route, finding its gaps and its late marks, and choosing where to break a line are
proved. Reading your text into paragraphs, words and marks is only tested, and so is printing the
result. So each rule below holds for the notes as they were read: it can't help if a wrapped
sentence has put a turn or a water stop at the wrong place.

**Proved,** for all notes that are accepted:
- Every place and every remark appears once, with its words and marks in the same order. The places
  come in the opposite order. Remarks stay at the top, at the bottom or between the same two places,
  and keep their order.
- The length is the same in both directions, and each place is as far from your start as it was from
  the writer's finish, whether they gave it as `[km N]` or as `[+N km]`.
- Every water stop remains, at the same spot, and none is added. The same goes for doubtful water,
  and neither turns into the other.
- In every paragraph, warning and water remark, the writer's words are unchanged, and marked sides
  swap. So do the ends of a from-to mark, and a distance, a start or a finish there names the same
  spot as it did.
- By the time you reach such a spot, you've come to the mark or been pointed to it. A remark counts
  as read at the place above it. Just the late marks are pointed to, each from the last place at or
  before its lowest distance, and you're told that distance and where its words are.
- The start and the finish change places, and the start names the road on which the writer finished.
  Each turn changes side, and names the road by which the writer arrived. So between any two places,
  you're on the road that the writer was on.
- A stretch begins, with its warning, where it used to end, and ends where it used to begin. Climbs
  and descents swap. So between any two places, you're on just the stretches that the writer was on,
  and have had the warnings that are in their marks. No ground is both a climb and a descent.
- The list of gaps has the longest ones, each once and with its true length. The longest comes
  first, equal ones are in riding order, and none is 0 km. You never ride further without a
  `[water]` mark than the first gap in the list, whatever doubtful water lies along the way.
- With `--carry KM`, every gap longer than KM is announced, at the last place where you can fill up,
  and no other gap is. You're told its true length, where it ends, and whether each end has water.
- Below that, each kind of stretch in the gap has its true total, with climbs and descents swapped,
  and each distance between the gap's ends that has a doubtful place is listed. None is made up,
  missing, repeated or out of order.
- With `--width`, a line loses only the spaces at its breaks. It's broken only if it's too long, at
  the last place to break that fits, or else at the first. It stays too long only if it has no place
  to break, as "Fitting a map holder" defines one. No break leaves a blank line, or a new line that
  begins with a place's distance or `%%`.

It's also proved that notes are refused if their distances go down, a from-to distance is off the
route, a start, turn or finish is out of place, a stretch's marks don't pair up, or a climb and a
descent share ground. Building the route, reversing it and turning it back into marks are proved
never to crash. The rest of the command is only tested for that.

**Only tested:**
- Your text is split correctly into paragraphs, words and marks. That includes reading a number, and
  telling a distance, the start or the finish from a name in a from-to mark. The paragraphs and the
  summary are printed correctly, with its counts and where each listed gap begins and ends. Two
  simulated riders describe a random landscape from opposite ends, with every kind of mark, and each
  one's notes must reverse into the other's (src/model.tests).
- The lines for late marks are printed under the right paragraph, in the order of their marks. Those
  two riders find them by reading ahead, and src/late_marks.tests has the odd cases.
- The lines for `--carry` are printed under the right paragraph, after its "Check" lines. Those two
  riders work them out by looking ahead, and src/fill_ups.tests has the odd cases.
- `--width` tells which characters belong to a mark or a distance, which is what keeps a mark whole,
  and puts the wrapped lines together, above their `%%` lines. Arbitrary notes are compared with a
  plain model and with the same notes unwrapped, and are reversed again (src/strips.tests).
  src/wrapping.tests has the odd cases.
- You're pointed to the words that trail a begin mark. Those two riders write such words too, and
  src/trailing_words.tests has the odd cases.
- A paragraph begins, or a wrapped line is refused, as "Marking up notes" says. Lines that begin and
  end in each way are compared with a plain model of the rule, and the command's own lines are put
  anywhere among them (src/paragraphs.tests).
- The writer's words survive reading and spelling out, and direction words are flagged. Arbitrary
  prose is put in paragraphs, warnings, water remarks and names (src/own_words.tests). Each word on
  the list is tried in its forms, each unit after a number, shorthand beside each kind of character,
  and loose distances in a from-to mark. So are the words that are flagged only in an end or in a
  road's name (src/flags.tests).
- A season is refused, at its line. Each pair of months is tried (src/seasons.tests).
- Words that are added to a `%%` line are refused, wherever they're put (src/added.tests), and the
  output can be reversed again (src/own_words.tests, src/model.tests and src/notes.tests).
- Sound notes are accepted, and a mistake is reported at the right line. Small arrangements of marks
  are compared with a plain model of the rules (src/refusals.tests).
- The options and the exit codes work as described, and routes of 100,000 places are reversed
  (src/main.tests and test/).

`stet prove --thorough` checks the proofs, and `stet test --thorough --scripts` runs the tests.

## Finding your way in the code

Start at src/notes.stet, which does the whole job. The modules directly in src/ run. Nothing in
src/specs/ or src/proofs/ does: the specs say what the claims mean, in words of their own,
and a file in proofs/ has the steps for the module of the same name.

| Job | It runs in src/ | It's specified in src/specs/ |
|-|-|-|
| Reading the text | prose, marks, seasons | |
| Building the route | survey | survey_spec |
| Reversing it | route | mirror |
| Turning it back into marks | narrate | |
| Those last three together | `retold` in notes | reversal (mark by mark), safety (the ground that's ridden) |
| Spelling the `%%` lines, and knowing them again | added | |
| Finding the words to flag | directions | |
| Pointing to the words after a begin mark | trailing_words | |
| Pointing to late from-to marks | late_marks | late_marks_spec |
| Saying where to fill up | fill_ups | fill_ups_spec |
| Finding the gaps, and summing up | gaps, summary | |
| Wrapping | wrapping | wrapping_spec |

src/specs/outline.stet says how a reader follows notes, and the specs about paragraphs rest on it.
The claims are on `retold` in src/notes.stet, `route_in` in src/survey.stet, `longest` in
src/gaps.stet, `by_place` in src/fill_ups.stet and in src/late_marks.stet, and `broken` in
src/wrapping.stet. The gaps and narrate modules keep their few spec functions beside their code.

Each .tests file is named for its subject. They share src/helpers.tests and src/word_lists.tests.
