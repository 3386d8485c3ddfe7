#!/bin/sh
# Runs the built program, $PROGRAM, in an empty folder.
set -eu

printf '[km 0] [start] Osh\n[km 5] [finish] Mady\n' > in
"$PROGRAM" in > out
grep -qxF '[km 5] [finish] Osh' out

code=0
"$PROGRAM" missing 2> err || code=$?
[ "$code" = 2 ]
grep -qF 'no such file or folder' err
