#!/bin/sh
# Runs the example in README.md, just as it's shown.
set -eu

project=$(dirname "$0")/..

# Prints README.md's fenced block of this kind.
block() { sed -n "/^\`\`\`$1\$/,/^\`\`\`\$/p" "$project/README.md" | sed '1d;$d'; }

mkdir examples tmp
ln -s "$PROGRAM" tmp/main
block text > examples/week.txt
cmp examples/week.txt "$project/examples/week.txt"

block sh | sh > printed
block output | diff - printed

tmp/main examples/week.txt --short-names -o tmp/week.svg
grep -qF ">Amara O.<" tmp/week.svg
