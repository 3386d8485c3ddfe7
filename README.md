# reverse-route

Someone who rode the other way gave you their route notes. This command rewrites them for your
direction: distances count from your start, left and right swap, each turn names the road that you
enter, climbs become descents, and a stretch's warning comes where you meet it. It also lists the
longest gaps between water stops.

    stet build
    tmp/main examples/osh-to-sary-tash.txt
    tmp/main --gaps 10 < examples/osh-to-sary-tash.txt > tmp/mine.txt

Only the marks in square brackets are rewritten. These notes:

    [km 0] [start on Lenin Avenue] in Osh.
    [km 4] At the mosque, [turn left onto M41]. There's [water on the right: a tap].
    [km 24] The [climb begins: no shade]. Tea house after the bridge.
    [km 61] The [climb ends] at the pass. [finish]

become:

    [km 0] The [descent begins: no shade] at the pass. [start on M41]

    [km 37] The [descent ends]. Tea house after the bridge.
    %% Check, not reversed: "after"

    [km 57] At the mosque, [turn right onto Lenin Avenue]. There's [water on the left: a tap].

    [km 61] [finish] in Osh.

    %% Reversed route: 61 km, 1 water stop.
    %% Longest gaps without water:
    %%   57 km, from the start at km 0 to water at km 57
    %%   4 km, from water at km 57 to the finish at km 61

## Marking up notes

Give each place a paragraph with one distance in it. A paragraph ends at a blank line, or before a
line that begins with a distance. One with no distance is a remark, and stays between the same two
places, or at the top or the bottom.

| Mark | Meaning |
|-|-|
| `[km 12.5]`, `[+3 km]` | The distance from the start, or from the place before |
| `[start]`, `[start on ROAD]`, `[finish]` | The first and the last place, which need them |
| `[turn left]`, `[bear left]`, `[turn sharp left]`, `[go straight]` | A junction. Each can end in `onto ROAD`, and can say `right` |
| `[water]`, `[water on the left]`, `[water: REMARK]` | A water stop. It can have both a side and a remark |
| `[climb begins]`, `[climb begins: WARNING]`, `[climb ends]` | A stretch. The same goes for `descent`, `gravel` or another single word, such as `tunnel`. Different kinds can overlap |
| `[left]`, `[right]`, `[from A to B]` | These swap wherever they stand, even inside a warning |
| `[from km 30 to km 42]`, `[from the ford to km 42]` | An end that's just `km` and one more word is a distance, and is recalculated |
| `[[`, `]]` | Plain brackets, outside a mark |

A distance in a from-to mark is counted as the places are, and has to lie on the route, which
includes the start and the finish. It doesn't make its paragraph a place, and needn't be near it or
in order. Any other end, such as `the 30 km post`, is the writer's own words, and is kept and
flagged like any others.

Lines that begin with `%%` are the command's own, and are dropped when it reads them. So its output
can be reversed again for the next rider.

It exits with 1 for a mistake in the notes, which it reports with a line number, 2 for a wrong
option or unreadable input, and 3 if the output couldn't be written.

## What's proved, and what's tested

**Proved,** for every route once it has been read (src/route.stet, src/promises.stet and
src/gaps.stet):
- The length is the same in both directions, and a place's distances from the two starts add up to it.
- Every water stop remains.
- In every paragraph, warning and water remark, the writer's words are unchanged, and marked sides
  swap. So do the ends of a from-to mark, and a distance there names the same spot as it did.
- Each turn changes side, and names the road by which the writer arrived.
- A stretch begins, with its warning, where it used to end, and ends where it used to begin. Climbs
  and descents swap.
- Each gap in the list is a real one, the longest comes first, and none that's left out is longer
  than one that's in it.

**Checked on every run:** the places are in order, every distance lies on the route, no junction is
at an end of it, and each stretch's marks are at its ends.

**Only tested:** reading the text into a route, which includes finding each road, pairing a
stretch's marks and telling a distance from a name in a from-to mark; putting the paragraphs in
order, and them and the summary into text; the start and finish marks; and flagging direction words.
The main test has two simulated riders describe a random landscape from opposite ends, and each
one's notes must reverse into the other's.

Flags come from a list of English words (src/directions.stet), so they can't catch everything that
depends on the direction, such as "the road to Osh".
