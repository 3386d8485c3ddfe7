# Reviews

## 2027-01-09, after `--width`

**No bug was found.**

What was tried, on the built program:
- The 31 given cases, and about 65 by hand: odd numbers, ties, the largest distance, text that looks
  like a mark, other alphabets, invisible characters, CRLF, UTF-16, and wrong options.
- 20,000 random routes with `--gaps`, `--carry` and `--width`, against a separate model of all but
  the "Check" lines. All agreed, and each output could be reversed again.
- 60,000 scraps of marks and words. Each was refused with a line number, or could be reversed twice.
- The sample cut short at every byte, given twice, and read through a link and a pipe. A cut before
  `[finish]` is always refused.
- 15 inputs of up to 14 MB, with 300,000 or more places, marks, flags or spaces. None took 3 s.

### For the owner to decide
README.md or NOTES.md names each of these gaps, but they could hurt a rider. The worst is first.
Each gives exit code 0, and no warning.

1. **A wrapped sentence can move a water stop or a turn.** With `--carry 50`:

       [km 0] [start] [water]
       [km 5] Shop. There is [water] at
       [km 90] by the bridge.
       [km 100] [finish]

   The writer's water is at the bridge, which is the rider's km 10. It's put at km 95. The same
   happens after a line that ends in "approx.". Should a line that ends in a word such as "at" be
   refused, or flagged?
2. **A warning can be met only on leaving its stretch.** `Deep ruts where the [gravel begins].`
   becomes `Deep ruts where the [gravel ends].`, and nothing is said where the rider enters it. So
   too for the words after `[gravel begins: ruts] Landmines off the road.` Should the rider be
   pointed to these as well?
3. **Water that's said to be dry ends a gap.** `[water: dry by August]` halfway along 100 km gives
   `Gaps longer than 60 km: 0` with `--carry 60`. Should the summary point to such a remark?
4. **A rider's own `%%` line is lost if it has the command's form.** Someone who copies the style of
   `--carry`, and adds `%%   maybe water at km 75` or `%%   5 km of it is landmines`, loses it at
   the next reversal. You've settled that the form alone decides. Does that hold for these lines too?
5. **Some common direction words have no flag.** None is given for `Take the 2nd exit, shop on the
   far side, LHS, prior to the final bridge. Bad from 30 to 42.`, though "second" has one. Nor is a
   number in other digits flagged, as in `[from ۳۰ to ۴۲]` or `۵۰۰ m`. `[hill begins]` is neither
   reversed nor flagged. Should the list grow?
6. **`--width` can leave a line too long, where the ticket would break it.** At `--width 32`,
   `[turn right onto Lenin Avenue] [km 57]` stays one line of 38, so the distance runs off the
   strip. Any writer who puts the distance just after a long mark gets this. It's the open question
   in NOTES.md.

## 2027-01-09, a second look

**No bug was found.**

What was tried, on the built program, where the review above didn't look:
- The "Check" lines of 20,000 random routes, against a separate model. All agreed. A mistake was
  then put in each output, with LF or CRLF, and was always reported at its line.
- Every Unicode character but the brackets and LF, in the name of a stretch, a road and a from-to
  end, and beside a `--width` break. All that were accepted could be reversed three times, and the
  third had the words and marks of the first. Only a colon in a name, or a blank name, was refused.
- About 40 notes by hand, many with ordinary prose in or around a mark.
- A full disk, closed input and output, a folder, a file name that isn't UTF-8, the largest options,
  and pipes that stall for over a minute.
- 1,000 kinds of stretch over 1,000 gaps, and 200,000 different flags on one line, each also read
  back. Neither took a second.

### For the owner to decide
These follow the rules in README.md, but could hurt a rider. The worst is first. Each is on a route
from km 0 to km 100, and gives exit code 0 and no flag.

7. **"Start" and "finish" keep the writer's meaning.** `Landmines [from km 80 to the finish].`
   becomes `Landmines [from the finish to km 20].` They lie from the rider's start to km 20, which
   is just the part that this calls safe, and the mark looks rewritten. `[from the start to km 30]`
   likewise becomes `[from km 70 to the start]`. Should these two words be flagged, or swapped?
8. **A season in brackets is turned inside out.** `[water: only [from May to October]]` becomes
   `[water: only [from October to May]]`, and a pass that's `closed [from November to April]` is
   then closed all summer. Most other asides in brackets are refused. Should a month be flagged
   when it's an end?
9. **A from-to mark can warn after its ground has been ridden.** `[km 30] Landmines [from here to
   km 42].` becomes `[km 70] Landmines [from km 58 to here].` The rider reads that after
   `[km 65] Camp spot.` Should there be a pointer before km 58?
10. **Whatever follows `onto` moves to another junction.** With `[km 10] [turn left onto M41 at the
    mosque]` and a right turn at km 60, the rider gets `[km 40] [turn left onto M41 at the mosque]`,
    50 km from the mosque. In the same way, `onto the road to Murghab` is given to a rider who
    should be heading away from Murghab. Should "at" or "to" in a road's name be flagged?
11. **Water on a line of its own joins the place above,** even between whole sentences. With the
    lines `[km 5] Shop.`, `Just below the pass there is [water].` and `[km 90] Pass.`, the water is
    put at the shop, 85 km from the pass. With a blank line above it, it's refused for having no
    distance. Should a list with no blank lines get a flag here?
12. **Text that's copied from a PDF can hide a direction word.** `Take the ﬁrst track.`, with the
    ligature U+FB01, has no flag, though it looks just like the sentence that has one. Nor has
    "before" with a soft hyphen in it. Should those be read as the plain words?

## What the owner decided

Gaps 7 to 10 have been mended, within the limits that README.md gives. Gap 6 is settled as the
program has it. The others stand as they are, and README.md now names gap 12.
