# Notes

No question about the spec is open.

## Rules that must always hold
1. The route is just as long in both directions, and every place is as far from my start as it was
   from the writer's finish. Every marked distance, and each distance, start or finish in a from-to
   mark, names the same spot on the road as it did.
2. Every marked water stop is still there, at the same spot. So is doubtful water.
3. Left and right swap, and each turn names the road that I'm about to enter.
4. A stretch covers the same ground, its warning comes where I enter it, and a climb becomes a
   descent. No ground is both.
5. No gap between water stops is longer than the list says, whatever doubtful water lies in it. A
   dry run from the start or to the finish is a gap too, and neither has water unless it's marked.
6. The writer's own words are never lost or changed, they stay with their place or stretch, and the
   direction words and units among them are flagged, even in a road's name or a warning. That goes
   for words on a `%%` line too: they're kept, or the notes are refused. README.md gives the limits.
7. If a mark can't be understood, I'm told where, and I get no notes rather than wrong ones.
8. Whatever the command prints, it can read and reverse again.
9. With `--carry`, every gap that's longer is announced at the last place where I can fill up, no
   other gap is, and every figure in those lines is true of the route as I ride it.
10. With `--width`, wrapping only turns spaces into line breaks. Every word and mark is still there,
    whole and in the same order.
11. By the time I reach a distance, start or finish that a from-to mark names, I've come to the mark
    or been pointed to it.

## Other rules that a user would notice

### Marks
- A distance is digits and a point, with at most three decimals, and is never rounded. A comma, a
  sign or an exponent in one is refused.
- Two places can share a distance. A paragraph has at most one start, turn or finish, and one mark
  for each kind of stretch, so for more, write another paragraph at the same distance.
- A turn with no `onto` enters a road with no name, so the turn that enters it from the other end
  names none either.
- A stretch can't be named by a direction word, such as `uphill` or `second`, apart from `climb` and
  `descent`. `[water begins]` is a stretch, and not a water stop.
- Marks are read in either case, and their keywords and the name of a stretch are written in lower
  case. So shorthand in that name, as in `[S-bends begins]`, is neither refused nor flagged.
- For the rule on wrapped lines, spaces at either end of a line don't count. A line that ends in
  `.)` or `.]` doesn't end in a full stop, and a from-to mark isn't a distance.

### The reversed notes
- They always begin at km 0, even if the original didn't, and give every distance as `[km N]`.
- Paragraphs are separated by one blank line, lines end in LF and lose trailing spaces, and doubled
  brackets stay doubled.
- `--width` is read as `--gaps` is, so `+32` and `032` are 32, and a number beyond 64 bits is a
  wrong option. A tab counts as one character.

### The `%%` lines
- A paragraph's flag lists each spelling of a word once, in the order that they're printed.
- "then", "second" and "third" are flagged, and "above" isn't.
- A unit such as "km" is flagged unless it's part of a marked distance, since its number wasn't
  recalculated. The letters "m" and "k" are units only after a number, and a height such as
  "1,100 m" is flagged too. A number with no unit isn't flagged outside a from-to mark, and digits
  that are joined to a letter before them, as in M41, aren't a number.
- A colon with only spaces after it is no warning, so words after that mark are pointed to. Letters
  and digits of any alphabet count as words.
- Several water marks at one place count as one stop, and several `[maybe water]` marks as one
  doubtful place. Two places at one distance count as two, so one can be doubtful beside a stop.
- A gap that ends at water at the finish's distance runs "to water", even if the finish has none.
  Likewise, water at the start's distance gets "Fill up", and the start then gets no "Start full".
- Under a "Fill up" line, kinds of equal length go by name, in the order of character codes, and
  doubtful water at the distance of either end of the gap isn't listed.
- Every count in the summary has commas from 1,000 on. Distances have none.
- A `%%` line is the command's own only if it's spelled just as the command spells it, apart from
  spaces at its end, and a flag quotes only words that could be flagged. It needn't be true of the
  notes, or stand where it was printed. An indented `%%` is ordinary text.

### Mistakes
- Only the first mistake is reported. Misspelled marks, seasons, wrapped lines and `%%` lines are
  looked for first, and then the route is followed. Climbs are held against descents once every
  stretch has ended, and from-to distances against the start and the finish last of all.
- A mistake that concerns the route gives the line where its paragraph begins. One in a mark within
  another gives the line where the outer mark begins, but a season gives the line of its own `[`.
- Where several climbs and descents share ground, the pair that's reported is the one whose later
  stretch begins first. Of two that begin at one distance, the later is the one written lower down.
