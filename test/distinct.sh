#!/bin/sh
# Runs `same` and `survey --distinct` in the built program, $PROGRAM, at a real size.
. "$(dirname "$0")/helpers.sh"

"$PROGRAM" survey "$puzzles/cube3.txt" --bonds 4 --top 5 --distinct > out
diff - out <<'END'
Surveyed 194,580 gluings: 194,580 alive, 0 dead
62 different puzzles

Shapes  Farthest  Bottlenecks  Cut off   Alike  Glue
 2,624        15           16        1   7,872  U+UF D+DB FR+UFR BR+DBR
 3,888        14            0        0  23,328  U+UF UB+UBR DR+DBR FR+UFR
 2,448        13            0        0  29,376  U+UF F+FR DR+DFR FL+DFL
   144        12            8        1     864  U+UF+UB D+DR DF+DFL
   328        11           16        1   1,968  U+UF+UB FR+UFR BR+DBR
END

# Each of these answers is the one that was given when every gluing was mapped by itself.
every_puzzle='--distinct --top 100000'
expect_answer '576 different puzzles' '2435288792 208340' \
  survey "$puzzles/cube3.txt" --bonds 7 --sample 50000 --climb 20 $every_puzzle
expect_answer '641 different puzzles' '2123404477 459094' \
  survey "$puzzles/cube4.txt" --bonds 16 --sample 5000 --max-shapes 100000 $every_puzzle
expect_answer '3,100 different puzzles' '3020207307 1516242' \
  survey "$puzzles/megaminx.txt" --bonds 24 --sample 20000 --max-shapes 100000 $every_puzzle

# The survey in README.md, on one core as on all of them.
search="--bonds 10 --sample 10000 --climb 20 $every_puzzle"
expect_answer '904 different puzzles' '2362661693 317708' survey "$puzzles/cube3.txt" $search
STET_CORES=1 "$PROGRAM" survey "$puzzles/cube3.txt" $search | diff - out

# For each of its top rows, map finds the same figures, and the next row is a different puzzle.
sed -n 5,24p out > rows
previous='(no glue)'
while read -r row; do
  expect_map_agrees "$puzzles/cube3.txt" "$row"
  "$PROGRAM" same "$puzzles/cube3.txt" --glue "$glue" --other "$previous" > out
  expect_line out "Design: $glue"
  expect_line out 'Different puzzles'
  previous=$glue
done < rows

# The large Megaminx is the same puzzle as a scramble of it.
glue=$large_megaminx
"$PROGRAM" home "$puzzles/megaminx.txt" --glue "$glue" --after "I H I' L I' J' J' C J I" > out
"$PROGRAM" same "$puzzles/megaminx.txt" --glue "$(sed -n 's/^Shape: //p' out)" --other "$glue" > same
expect_line same "Same puzzle, after $(sed -n 's/ home:/:/p' out)"

# It takes too many steps to tell the places of a very long ring apart.
pieces=$(seq -f 'p%g' -s ' ' 8000)
printf 'pieces %s\nturn T (%s)\nneighbors p1+p2\n' "$pieces" "$pieces" > ring
for command in 'same ring --other p1+p2' 'survey ring --bonds 0 --distinct'; do
  expect_exit 1 $command
  expect_line err "atlas: the puzzle's symmetries are too hard to find"
done
