#!/bin/sh
# Runs the built program on rosters far larger than a food bank's, whose best answers are known.
set -eu

# Writes full shifts, and volunteers who could all move one shift along. Each of them also accepts
# some other shifts, to lead the solver astray.
roster() {
  awk -v shifts="$1" -v volunteers="$2" -v decoys="$3" 'BEGIN {
    srand(1)
    for (s = 0; s < shifts; s++) printf "shift: S%d\nplaces: %d\n", s, volunteers / shifts
    for (v = 0; v < volunteers; v++) {
      printf "volunteer: V%d\noffers: S%d\n", v, v % shifts
      for (d = 0; d < decoys; d++) printf "accepts: S%d\n", (v + 1 + int(rand() * (shifts - 1))) % shifts
      printf "accepts: S%d\n", (v + 1) % shifts
    }
  }'
}

roster 2000 10000 2 | "$PROGRAM" > many.svg
grep -qF ">10,000 of 10,000 volunteers can move" many.svg
[ "$(grep -c '<polygon' many.svg)" = 10000 ]

roster 3000 3000 0 | "$PROGRAM" > one.svg
grep -qF ">3,000 of 3,000 volunteers can move, in 1 ring.<" one.svg
[ "$(grep -c '<polygon' one.svg)" = 3000 ]

# Every other volunteer is a Sam P., so only the rest can be shortened.
roster 2000 10000 2 |
  awk '/^volunteer:/ { print (n++ % 2 ? "volunteer: Sam " $2 " Patel" : $0 " Okafor"); next } 1' |
  "$PROGRAM" --short-names > short.svg 2> kept.txt
grep -qF ">10,000 of 10,000 volunteers can move" short.svg
[ "$(grep -c '>V[0-9]* O\.<' short.svg)" = 5000 ]
[ "$(grep -c '>Sam V[0-9]* Patel<' short.svg)" = 5000 ]
[ "$(grep -c Okafor short.svg)" = 0 ]
[ "$(grep -c 'is shown in full' kept.txt)" = 5000 ]

# Writes 2,000 teams of five, of whom three in five can move at best. The drivers Ann and Ben want
# to leave the desk for a van, but half of them must stay, for want of either vacant places or spare
# people. Cy offers two shifts, and can always trade one with Di. Eve lacks the skill that she needs.
# Everyone but Eve also accepts a shift of some other team.
teams() {
  awk -v vacant="$1" -v spare="$2" 'function other() { return int(rand() * 2000) }
  BEGIN {
    srand(1)
    for (t = 0; t < 2000; t++) {
      printf "shift: Desk %d\nplaces: 3\nminimum: %d\n", t, 3 - spare
      printf "shift: Van %d\nplaces: 3\nvacant: %d\nneeds: driving\n", t, vacant
      printf "shift: Freezer %d\nplaces: 1\nvacant: 1\nneeds: lifting\n", t
      printf "shift: Kitchen %d\nplaces: 1\nshift: Store %d\nplaces: 1\n", t, t
      printf "shift: Pantry %d\nplaces: 1\n", t
      printf "volunteer: Ann %d\nskills: driving\noffers: Desk %d\naccepts: Van %d, Van %d\n", t, t, other(), t
      printf "volunteer: Ben %d\nskills: driving\noffers: Desk %d\naccepts: Van %d, Van %d\n", t, t, other(), t
      printf "volunteer: Cy %d\noffers: Store %d, Kitchen %d\naccepts: Pantry %d, Pantry %d\n", t, t, t, other(), t
      printf "volunteer: Di %d\noffers: Pantry %d\naccepts: Store %d, Kitchen %d\n", t, t, other(), t
      printf "volunteer: Eve %d\noffers: Van %d\naccepts: Freezer %d\n", t, t, t
    }
  }'
}

# Takes the vacant places on each van, the spare people on each desk, and why a driver must stay.
check_teams() {
  teams "$1" "$2" | "$PROGRAM" --text > teams.txt
  grep -q "^6,000 of 10,000 volunteers can move, .* and 2,000 chains\.$" teams.txt
  [ "$(grep -c '^  Cy [0-9]* gives up' teams.txt)" = 2000 ]
  [ "$(grep -c '^  Cy [0-9]* keeps' teams.txt)" = 2000 ]
  [ "$(grep -c 'needs lifting\.$' teams.txt)" = 2000 ]
  [ "$(grep -cE '^  (Ann|Ben) [0-9]+ keeps' teams.txt)" = 2000 ]
  grep -q "Van [0-9]* $3" teams.txt
}

check_teams 1 2 "is full"
check_teams 2 1 "has room, but Desk [0-9]* can't spare anyone"

# With one offer each and no other shifts, times rule nothing out, and every box shows one.
roster 2000 10000 2 |
  awk '{ print } /^shift:/ { printf "when: 2027-03-%02d 09:00-12:30\n", 1 + NR % 28 }' |
  "$PROGRAM" > timed.svg
grep -qF ">10,000 of 10,000 volunteers can move" timed.svg
[ "$(grep -c '>[A-Z][a-z][a-z] [0-9]* Mar, 09:00-12:30<' timed.svg)" = 10000 ]

# Writes 2,500 teams of four, with room for every move that the times allow. Ann offers two shifts,
# but all that she accepts are alternatives. The van overlaps the desk, which Ben keeps, Cy gives up,
# and Di offers along with another. Each of them also accepts a shift of some other team.
timed_teams() {
  awk 'function other() { return int(rand() * 2500) }
  function shift(name, when, vacant) {
    printf "shift: %s %d\nwhen: 2027-03-%s\nplaces: 4\nvacant: %d\nminimum: 0\n", name, t, when, vacant
  }
  BEGIN {
    srand(1)
    for (t = 0; t < 2500; t++) {
      shift("Store", "08 09:00-12:00", 0)
      shift("Kitchen", "08 12:00-15:00", 0)
      shift("Desk", "09 09:00-12:00", 0)
      shift("Van", "09 11:59-14:00", 4)
      shift("Early", "13 09:00-12:00", 4)
      shift("Noon", "13 11:00-14:00", 4)
      shift("Late", "13 13:00-16:00", 4)
      printf "volunteer: Ann %d\noffers: Store %d, Kitchen %d\n", t, t, t
      printf "accepts: Early %d, Late %d, Noon %d\n", t, t, other()
      printf "volunteer: Ben %d\nworks: Desk %d\noffers: Store %d\n", t, t, t
      printf "accepts: Van %d, Van %d\n", t, other()
      printf "volunteer: Cy %d\noffers: Desk %d\naccepts: Van %d, Van %d\n", t, t, t, other()
      printf "volunteer: Di %d\noffers: Desk %d, Kitchen %d\n", t, t, t
      printf "accepts: Late %d, Van %d\n", t, other()
    }
  }'
}

timed_teams | "$PROGRAM" --text > timed.txt
grep -qxF "7,500 of 10,000 volunteers can move, in 7,500 chains." timed.txt
[ "$(grep -c '^  Cy .* on Van [0-9]* (Tue 9 Mar, 11:59-14:00)\.$' timed.txt)" = 2500 ]
[ "$(grep -c '^  Di .* on Late [0-9]* (Sat 13 Mar, 13:00-16:00)\.$' timed.txt)" = 2500 ]
[ "$(grep -cE '^  (Ann|Ben|Di) [0-9]+ keeps' timed.txt)" = 7500 ]
grep -q "Van [0-9]* overlaps Desk" timed.txt
grep -q "is an alternative to" timed.txt
