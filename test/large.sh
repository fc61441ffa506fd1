#!/bin/sh
# Runs the built program on rosters far larger than a food bank's, whose best answers are known.
set -eu

# Writes full shifts, and volunteers who could all move one shift along. Each of them also accepts
# some other shifts, to lead the solver astray.
roster() {
  awk -v shifts="$1" -v volunteers="$2" -v decoys="$3" 'BEGIN {
    srand(1)
    for (s = 0; s < shifts; s++) printf "shift: S%d\nplaces: %d\n", s, volunteers / shifts
    for (v = 0; v < volunteers; v++) {
      printf "volunteer: V%d\noffers: S%d\n", v, v % shifts
      for (d = 0; d < decoys; d++) printf "accepts: S%d\n", (v + 1 + int(rand() * (shifts - 1))) % shifts
      printf "accepts: S%d\n", (v + 1) % shifts
    }
  }'
}

roster 2000 10000 2 | "$PROGRAM" > many.svg
grep -qF ">10,000 of 10,000 volunteers can move" many.svg
[ "$(grep -c '<polygon' many.svg)" = 10000 ]

roster 3000 3000 0 | "$PROGRAM" > one.svg
grep -qF ">3,000 of 3,000 volunteers can move, in 1 ring.<" one.svg
[ "$(grep -c '<polygon' one.svg)" = 3000 ]
