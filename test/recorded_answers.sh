#!/bin/sh
# Runs the built program, $PROGRAM, on a modder's whole search for a design. Each answer is the one
# that was given when every command held a whole atlas, with its double turns paired off.
. "$(dirname "$0")/helpers.sh"

# The first tries every way to put four bonds on a cube, which is 48 choose 4.
expect_answer 'Surveyed 194,580 gluings: 194,580 alive, 0 dead' '2346466137 813' \
  survey "$puzzles/cube3.txt" --bonds 4
expect_answer 'Surveyed 55,492 gluings: 51,234 alive, 4,258 dead' '2887364497 1331' \
  survey "$puzzles/cube3.txt" --bonds 7 --sample 50000 --climb 20
expect_answer 'Surveyed 5,000 gluings: 2,227 alive, 1,053 dead, 1,720 over the limit' \
  '2680731349 4013' survey "$puzzles/cube4.txt" --bonds 16 --sample 5000 --max-shapes 100000
expect_answer 'Surveyed 20,000 gluings: 12,822 alive, 4,827 dead, 2,351 over the limit' \
  '2892920736 4462' survey "$puzzles/megaminx.txt" --bonds 24 --sample 20000 --max-shapes 100000

# This has more different designs than the judge remembers, so it forgets them and starts again.
expect_answer 'Surveyed 2,700,000 gluings: 740,004 alive, 1,959,996 dead' '1637746100 701' \
  survey "$puzzles/cube3.txt" --bonds 14 --sample 2700000 --top 3

glue=$large_megaminx
turns="I H I I I I L' I I I I I' I' I' H' H' H I I I I' I' I' H I I I I L L I H H' I I' H H' I' \
I' J' J' C J C' C' I L C L' I' I' C C I I L' L' C L L I' C' C' I' I' C' C' I C' I C' C' J' \
C C C' C C' C' J C I' C' C' I C' I L L C"
expect_answer '20 bonds on 120 seams, 3,756,929 shapes' '2057114853 1964' \
  map "$puzzles/megaminx.txt" --glue "$glue"
expect_answer "13 turns home: C L2' I' J' C' J2 I L' I H' I'" '2749566785 158' \
  home "$puzzles/megaminx.txt" --glue "$glue" --after "$turns"

glue="Ufr+Ubr Dfr+Dbr+DBr Dbl+DLf+DLb Fur+Ful+UFl Bur+Bul+Bdl+UBr+BRu Rdf+Rdb UBl+UBL URf+UFR \
DRf+DRb BLu+BLd"
turns="D B' B' B' B' D' D' D' B' L L B' B L B D D D B' B' B' R R R' R' B' D B' L' B D D D D B' L \
B' B B D D' B' L' B' B L B' B' B B' B' D D D' D D' D D' D' B B B B D D' B' L B D' B R B' \
B' B D D' B' B' B' B' D D F D F' F' F' F' D D"
expect_answer '16 bonds on 108 seams, 3,308,336 shapes' '3282249532 2309' \
  map "$puzzles/cube4.txt" --glue "$glue"
expect_answer "8 turns home: D F' D2 B R' B' D'" '2472150614 144' \
  home "$puzzles/cube4.txt" --glue "$glue" --after "$turns"

# The parts of map that run side by side also finish when they have to share a core.
export STET_CORES=1
expect_answer '16 bonds on 108 seams, 3,308,336 shapes' '3282249532 2309' \
  map "$puzzles/cube4.txt" --glue "$glue"
