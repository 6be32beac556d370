#!/bin/sh
# Runs the built program, $PROGRAM, at a real size and on real cores.
set -eu
puzzles=$(dirname "$0")/../puzzles

expect_line() {
  grep -qxF -- "$2" "$1" || { echo "expected '$2' in $1, but got: $(cat "$1")"; exit 1; }
}

# Every way to put four bonds on a cube, which is 48 choose 4.
"$PROGRAM" survey "$puzzles/cube3.txt" --bonds 4 > out
expect_line out 'Surveyed 194,580 gluings: 194,580 alive, 0 dead'

# A search gives the same answer on one core as on all of them.
"$PROGRAM" survey "$puzzles/cube3.txt" --bonds 12 --sample 20000 --climb 10 > many
STET_CORES=1 "$PROGRAM" survey "$puzzles/cube3.txt" --bonds 12 --sample 20000 --climb 10 > one
diff one many

# The best design's glue can be given to map, which finds the same figures.
sed -n 4p many > best
read -r shapes farthest bottlenecks _ _ glue < best
"$PROGRAM" map "$puzzles/cube3.txt" --glue "$glue" > out
expect_line out "12 bonds on 48 seams, $shapes shapes"
expect_line out "Bottlenecks: $bottlenecks shapes"
grep -q "^Farthest: .*, $farthest turns from home" out

# A large atlas, with masks of two words.
glue='AB+ABC KL+JKL DE+DEG FH+FHI'
"$PROGRAM" map "$puzzles/megaminx.txt" --glue "$glue" > out
expect_line out '4 bonds on 120 seams, 351,510 shapes'
"$PROGRAM" home "$puzzles/megaminx.txt" --glue "$glue" --after 'A A A A' > out
expect_line out '1 turn home: A'
test "$("$PROGRAM" list "$puzzles/megaminx.txt" --glue "$glue" | wc -l)" -eq 351511
