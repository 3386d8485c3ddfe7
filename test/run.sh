#!/bin/sh
# Runs the built program, $PROGRAM, in an empty folder.
set -eu

printf '[km 0] [start] Osh\n[km 5] [finish] Mady\n' > in
"$PROGRAM" in > out
grep -qxF '[km 5] [finish] Osh' out

code=0
"$PROGRAM" missing 2> err || code=$?
[ "$code" = 2 ]
grep -qF 'no such file or folder' err

# Notes that were cut short mustn't pass for whole ones.
if [ -w /dev/full ]; then
  code=0
  "$PROGRAM" in > /dev/full 2> err || code=$?
  [ "$code" = 3 ]
  grep -qF 'the output is incomplete' err
fi
