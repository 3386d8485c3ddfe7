#!/bin/sh
# Reverses a route of 100,000 places twice, which has to give back the notes as they were written.
set -eu

awk 'BEGIN {
  print "[km 0] [start on road 0]\n"
  for (i = 1; i <= 50000; i++) {
    printf "[km %d] Go north. [turn left onto road %d] [water: a well] [gravel begins: ruts]\n", 3 * i, i
    print "[sand begins] Soft.\n"
    printf "[km %d.5] [gravel ends] [sand ends] Dogs [from the ford to km %d].\n\n", 3 * i, i
  }
  print "[km 150010] [finish]\n"
}' > there

"$PROGRAM" there > back
grep -qxF '%% Reversed route: 150010 km, 50,000 water stops.' back
grep -qxF '%%   10 km, from the start at km 0 to water at km 10' back
grep -qxF '[km 150006.5] [gravel begins: ruts] [sand begins] Dogs [from km 150009 to the ford].' back
[ "$(grep -cxF '%% Check, not reversed: "north"' back)" = 50000 ]
grep -qxF '%% Check, may be about this sand: the words at km 150007' back
[ "$(grep -c '^%% Check, may be about' back)" = 50000 ]

"$PROGRAM" < back | grep -v '^%%' | cmp - there

# Here every gap is announced, and those lines are skipped in turn.
"$PROGRAM" --carry 0 there > back
grep -qxF '%% Gaps longer than 0 km: 50,001' back
[ "$(grep -c '^%% Fill up: 3 km to ' back)" = 50000 ]
[ "$(grep -cxF '%%   0.5 km of it is sand' back)" = 50000 ]
"$PROGRAM" < back | grep -v '^%%' | cmp - there

# One gap of 100,000 doubtful places, with 50,000 kinds of stretch that lie one within another.
awk 'BEGIN {
  print "[km 0] [start]"
  for (i = 1; i <= 50000; i++) printf "[km %d] [maybe water] [kind%d begins]\n", i, i
  for (i = 50000; i >= 1; i--) printf "[km %d] [maybe water] [kind%d ends]\n", 100001 - i, i
  print "[km 100001] [finish]"
}' > dry

"$PROGRAM" --carry 60 dry > back
grep -qxF '%% Reversed route: 100001 km, 0 water stops, 100,000 doubtful.' back
[ "$(sed -n 3p back)" = '%%   99999 km of it is kind1' ]
[ "$(grep -c '^%%   [0-9]* km of it is kind' back)" = 50000 ]
[ "$(grep -c '^%%   maybe water at km' back)" = 100000 ]
"$PROGRAM" back > again
grep -qxF '[km 1] [maybe water] [kind1 begins]' again

# Wrapped, the first route has no long line, and is reversed again into the same words.
"$PROGRAM" --width 32 there > back
[ "$(grep -v '^%%' back | grep -c '.\{33\}')" = 0 ]
[ "$(grep -cx '\[turn right onto road [0-9]*\].*' back)" = 50000 ]
tr -s '\n' ' ' < there > words
"$PROGRAM" back | grep -v '^%%' | tr -s '\n' ' ' | cmp - words

# One line of 500,000 words, and then as many spaces that are no place to break.
awk 'BEGIN {
  print "[km 0] [start]\n"
  for (i = 1; i <= 500000; i++) printf "tea "
  for (i = 1; i <= 500000; i++) printf "\t "
  print "[km 1]\n\n[km 2] [finish]"
}' > long

"$PROGRAM" --width 20 long > back
[ "$(grep -cxF 'tea tea tea tea tea' back)" = 99999 ]
[ "$(grep -c '^tea[[:space:]]*\[km 1\]$' back)" = 1 ]

# 100,000 places whose marks are all late and point from the start, among 50,000 slopes.
awk 'BEGIN {
  print "[km 0] [start]"
  for (i = 1; i <= 100000; i++) {
    slope = (i % 4 == 1 || i % 4 == 2) ? "climb" : "descent"
    printf "[km %d] [%s %s] ", i, slope, i % 2 ? "begins" : "ends"
    print "Dogs [from May Street to the finish] [turn left onto the road to Osh]."
  }
  print "[km 100001] [finish]"
}' > late

"$PROGRAM" late > back
[ "$(sed -n 100002p back)" = '%% Check, may apply from km 0: the words at km 100000' ]
[ "$(grep -c '^%% Check, may apply from' back)" = 100000 ]
[ "$(grep -cxF '%% Check, not reversed: "to"' back)" = 100000 ]
"$PROGRAM" back | grep -v -e '^%%' -e '^$' | cmp - late
