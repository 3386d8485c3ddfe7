#!/bin/sh
# Reverses a route of 100,000 places twice, which has to give back the notes as they were written.
set -eu

awk 'BEGIN {
  print "[km 0] [start on road 0]\n"
  for (i = 1; i <= 50000; i++) {
    printf "[km %d] Go north. [turn left onto road %d] [water: a well] [gravel begins: ruts]\n\n", 3 * i, i
    printf "[km %d.5] [gravel ends]\n\n", 3 * i
  }
  print "[km 150010] [finish]\n"
}' > there

"$PROGRAM" there > back
grep -qxF '%% Reversed route: 150010 km, 50,000 water stops.' back
grep -qxF '%%   10 km, from the start at km 0 to water at km 10' back
[ "$(grep -cxF '%% Check, not reversed: "north"' back)" = 50000 ]

"$PROGRAM" < back | grep -v '^%%' | cmp - there
