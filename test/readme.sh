#!/bin/sh
# Runs each example in README.md on the built program, $PROGRAM. It has to print what's shown there.
. "$(dirname "$0")/helpers.sh"

# An example is an indented block that starts with its command.
awk '
  /^    \$ tmp\/atlas / { name = "example" ++count; gap = ""; print substr($0, 17) > (name ".args"); next }
  name == "" { next }
  /^$/ { gap = gap "\n"; next }
  /^    / { print gap substr($0, 5) > (name ".shown"); gap = ""; next }
  { name = "" }
' "$(dirname "$0")/../README.md"

ln -s "$puzzles" puzzles
for example in example*.args; do
  eval "expect_exit 0 $(cat "$example")"
  diff "${example%.args}.shown" out
done

# README.md warns that these two pairs don't lead to all of a cube's seams.
sed 's/^neighbors .*/neighbors U+UF UF+UFR/' puzzles/cube3.txt > two_pairs
expect_exit 0 map two_pairs
expect_text out ' on 28 seams,'
