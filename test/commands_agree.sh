#!/bin/sh
# Checks that the commands of the built program, $PROGRAM, agree with each other at a real size, and
# on any number of cores.
. "$(dirname "$0")/helpers.sh"

# A search gives the same answer on one core as on all of them.
"$PROGRAM" survey "$puzzles/cube3.txt" --bonds 12 --sample 20000 --climb 10 > many
STET_CORES=1 "$PROGRAM" survey "$puzzles/cube3.txt" --bonds 12 --sample 20000 --climb 10 > one
diff one many

# The best design's glue can be given to map, which finds the same figures.
expect_map_agrees "$puzzles/cube3.txt" "$(sed -n 4p many)"
expect_line out "12 bonds on 48 seams, $shapes shapes"

# A large atlas, with masks of two words.
glue='AB+ABC KL+JKL DE+DEG FH+FHI'
"$PROGRAM" map "$puzzles/megaminx.txt" --glue "$glue" > out
expect_line out '4 bonds on 120 seams, 351,510 shapes'
"$PROGRAM" home "$puzzles/megaminx.txt" --glue "$glue" --after 'A A A A' > out
expect_line out '1 turn home: A'
test "$("$PROGRAM" list "$puzzles/megaminx.txt" --glue "$glue" | wc -l)" -eq 351511
