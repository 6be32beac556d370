#!/bin/sh
# Runs the built program, $PROGRAM, on designs that would fill the memory if it had no limit.
. "$(dirname "$0")/helpers.sh"

too_many='atlas: the design has more than 10,000,000 shapes'
hint='; --max-shapes raises the limit'

light='A+AD B+BF C+CK GH+GHL IJ+IJL DE+DEG EF+EFH JK+JKL'
expect_exit 1 map "$puzzles/megaminx.txt" --glue "$light"
expect_line err "$too_many$hint"
expect_exit 0 survey "$puzzles/megaminx.txt" --glue "$light" --bonds 0
diff - out <<'END'
Surveyed 1 gluing: 0 alive, 0 dead, 1 over the limit

Over 10,000,000 shapes, so not ranked: 1 gluing
  A+AD B+BF C+CK DE+DEG EF+EFH GH+GHL IJ+IJL JK+JKL
END

# A survey acts as if it were given the default, and each other command refuses a gluing that it
# finds too large, as either design of same.
cube4=$puzzles/cube4.txt
expect_exit 0 survey "$cube4" --bonds 12 --sample 3 --max-shapes 10000000
mv out given
expect_exit 0 survey "$cube4" --bonds 12 --sample 3
diff given out

glue=$(sed -n '/^Over 10,000,000 shapes/{n;p;}' given)
for command in map list; do
  expect_exit 1 "$command" "$cube4" --glue "$glue"
  expect_line err "$too_many$hint"
done

expect_exit 1 same "$cube4" --glue "$glue" --other '(no glue)'
expect_line err "$too_many$hint"
expect_exit 1 same "$cube4" --other "$glue"
expect_line err "$too_many$hint"

# Describes separate rings with a bond on each, so the number of shapes is their sizes' product.
rings() {
  number=0
  for size in "$@"; do
    number=$((number + 1))
    pieces=$(seq -f "r${number}p%g" -s ' ' "$size")
    echo "pieces $pieces" >&3
    bond=r${number}p1+r${number}p2
    printf 'turn T%s (%s)\nneighbors %s\nglue %s\n' "$number" "$pieces" "$bond" "$bond"
  done 3> pieces > turns
  cat pieces turns
}

# A design of just the default's size is within it.
rings 100 100 100 10 > exact
expect_exit 0 map exact
expect_line out '4 bonds on 310 seams, 10,000,000 shapes'
expect_exit 0 survey exact --bonds 0 --rank cutoff
expect_line out 'Surveyed 1 gluing: 1 alive, 0 dead'

# A limit that's given replaces the default, and has no hint, even if it's the same number.
rings 101 100 100 10 > larger
expect_exit 0 survey larger --bonds 0
expect_line out 'Surveyed 1 gluing: 0 alive, 0 dead, 1 over the limit'
expect_exit 1 map larger --max-shapes 10000000
expect_line err "$too_many"
expect_exit 0 map larger --max-shapes 10100000
expect_line out '4 bonds on 311 seams, 10,100,000 shapes'

# home has no default. To refuse two bonds that have come closer on their ring, it has to go
# through all of one atlas or the other.
expect_exit 1 home larger --glue r1p11+r1p12 \
  --shape 'r1p1+r1p2 r1p10+r1p11 r2p1+r2p2 r3p1+r3p2 r4p1+r4p2'
expect_line err \
  'atlas: no turns lead home from r1p1+r1p2 r1p10+r1p11 r2p1+r2p2 r3p1+r3p2 r4p1+r4p2'
