# Reviews

## 2027-01-09, after `--width`

**No bug was found.**

What was tried, on the built program:
- The 31 given cases, and about 65 by hand: odd numbers, ties, the largest distance, text that looks
  like a mark, other alphabets, invisible characters, CRLF, UTF-16, and wrong options.
- 20,000 random routes with `--gaps`, `--carry` and `--width`, against a separate model of all but
  the "Check" lines. All agreed, and each output could be reversed again.
- 60,000 scraps of marks and words. Each was refused with a line number, or could be reversed twice.
- The sample cut short at every byte, given twice, and read through a link and a pipe. A cut before
  `[finish]` is always refused.
- 15 inputs of up to 14 MB, with 300,000 or more places, marks, flags or spaces. None took 3 s.

### For the owner to decide
README.md or NOTES.md names each of these gaps, but they could hurt a rider. The worst is first.
Each gives exit code 0, and no warning.

1. **A wrapped sentence can move a water stop or a turn.** With `--carry 50`:

       [km 0] [start] [water]
       [km 5] Shop. There is [water] at
       [km 90] by the bridge.
       [km 100] [finish]

   The writer's water is at the bridge, which is the rider's km 10. It's put at km 95. The same
   happens after a line that ends in "approx.". Should a line that ends in a word such as "at" be
   refused, or flagged?
2. **A warning can be met only on leaving its stretch.** `Deep ruts where the [gravel begins].`
   becomes `Deep ruts where the [gravel ends].`, and nothing is said where the rider enters it. So
   too for the words after `[gravel begins: ruts] Landmines off the road.` Should the rider be
   pointed to these as well?
3. **Water that's said to be dry ends a gap.** `[water: dry by August]` halfway along 100 km gives
   `Gaps longer than 60 km: 0` with `--carry 60`. Should the summary point to such a remark?
4. **A rider's own `%%` line is lost if it has the command's form.** Someone who copies the style of
   `--carry`, and adds `%%   maybe water at km 75` or `%%   5 km of it is landmines`, loses it at
   the next reversal. You've settled that the form alone decides. Does that hold for these lines too?
5. **Some common direction words have no flag.** None is given for `Take the 2nd exit, shop on the
   far side, LHS, prior to the final bridge. Bad from 30 to 42.`, though "second" has one. Nor is a
   number in other digits flagged, as in `[from ۳۰ to ۴۲]` or `۵۰۰ m`. `[hill begins]` is neither
   reversed nor flagged. Should the list grow?
6. **`--width` can leave a line too long, where the ticket would break it.** At `--width 32`,
   `[turn right onto Lenin Avenue] [km 57]` stays one line of 38, so the distance runs off the
   strip. Any writer who puts the distance just after a long mark gets this. It's the open question
   in NOTES.md.
