# Notes

## Open questions about the spec
SPEC.md is a brief, so these were decided here.
- **What does a mark look like?** It's a few words in square brackets, inside a sentence, as in
  `At the mosque, [turn left onto M41].` The reversed notes use the same marks.
- **What is a remark's place?** Its paragraph. Paragraphs change order, and sentences don't.
- **Do the ends of the route count in a gap between water stops?** Yes. A dry run from the start, or
  to the finish, is as dry as any other. Neither end is taken to have water unless it's marked.
- **Is a direction word inside a road's name or a warning "unmarked"?** Yes, it's flagged. "M41
  north" would mislead, and a needless flag on "North Road" costs little.

## Rules that must always hold
1. The route is just as long in both directions, and every place is as far from my start as it was
   from the writer's finish.
2. Every marked water stop is still there, at the same spot.
3. Left and right swap, and each turn names the road that I'm about to enter.
4. A stretch covers the same ground, its warning comes where I enter it, and a climb becomes a
   descent.
5. No gap between water stops is longer than the list says.
6. The writer's own words are never lost or changed, they stay with their place or stretch, and the
   direction words among them are flagged.
7. If a mark can't be understood, I'm told where, and I get no notes rather than wrong ones.
