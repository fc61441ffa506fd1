#!/bin/sh
# Runs the built program, $PROGRAM, in an empty folder.
set -eu

cat > week.txt <<END
shift: Mon
  places: 1
shift: Tue
  places: 1
volunteer: Ann
  offers: Mon
  accepts: Tue
volunteer: Ben
  offers: Tue
  accepts: Mon
END

"$PROGRAM" week.txt --text > out
grep -qF "Ann gives up Mon and takes Ben's place on Tue." out

"$PROGRAM" week.txt -o notice.svg
grep -qF ">Ring 1<" notice.svg

# A link doesn't get the output past the rule that it never replaces the input.
cp week.txt before.txt
ln -s week.txt soft.txt
ln week.txt hard.txt
for names in "week.txt -o soft.txt" "soft.txt -o week.txt" "week.txt -o hard.txt"; do
  code=0
  "$PROGRAM" $names 2> err || code=$?
  [ "$code" = 2 ]
  grep -qF "is the input file" err
  cmp week.txt before.txt
done

# Nor does reading the file from standard input.
code=0
"$PROGRAM" -o week.txt < week.txt 2> err || code=$?
cmp week.txt before.txt
[ "$code" = 2 ]

code=0
printf 'title: \377' | "$PROGRAM" 2> err || code=$?
[ "$code" = 1 ]
grep -qF "isn't UTF-8" err
