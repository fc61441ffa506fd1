#!/bin/sh
# Runs the built program, $PROGRAM, in an empty folder.
set -eu

cat > week.txt <<END
shift: Mon
  places: 1
shift: Tue
  places: 1
volunteer: Ann
  offers: Mon
  accepts: Tue
volunteer: Ben
  offers: Tue
  accepts: Mon
END

"$PROGRAM" week.txt --text > out
grep -qF "Ann gives up Mon and takes Ben's place on Tue." out

"$PROGRAM" week.txt -o notice.svg
grep -qF ">Ring 1<" notice.svg

# This catches a change to any byte of the notice. If one is meant, look at the new notice, and put
# its checksum here.
[ "$(cksum < notice.svg)" = "4078753313 3754" ]

# However the input and the output are given, one never replaces the other.
cp week.txt before.txt
ln -s week.txt soft.txt
ln week.txt hard.txt
for input in week.txt soft.txt hard.txt; do
  for way in "" "<" "/dev/stdin <"; do
    for output in week.txt ./week.txt soft.txt hard.txt; do
      echo "$way $input -o $output"
      code=0
      eval '"$PROGRAM"' "$way $input -o $output" 2> err || code=$?
      cmp "$input" before.txt
      [ "$code" = 2 ]
      grep -qF "is the input file" err
    done

    # Any other file is still replaced.
    echo old > other.svg
    eval '"$PROGRAM"' "$way $input -o other.svg"
    cmp other.svg notice.svg
  done
done

cat week.txt | "$PROGRAM" -o piped.svg
cmp piped.svg notice.svg

code=0
printf 'title: \377' | "$PROGRAM" 2> err || code=$?
[ "$code" = 1 ]
grep -qF "isn't UTF-8" err
