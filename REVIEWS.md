# Reviews

## 2027-01-09

I found one bug, which costs time and memory, and no wrong route, count or verdict.

### Bug: with `--max-shapes`, `home` searches the whole atlas before it refuses a mistyped shape

    rest="GH+GHL IJ+IJL DE+DEG EF+EFH JK+JKL"
    atlas home puzzles/megaminx.txt --glue "A+AD B+BF C+CK $rest" \
      --shape "A+AB B+BC D+AD $rest" --max-shapes 1000000000

- **The right answer** is `no turns lead home from …`, at once. The shape has a bond on the center
  D where the design has one on C, so it isn't made of the design's blocks. Rule 11 in NOTES.md says
  that such a shape "is refused without searching the atlas", and makes no exception for a limit.
  Without `--max-shapes`, the answer takes under 0.1 s.
- **The program** gave that answer after 85 s and 3.7 GB. With `--max-shapes 1000000` it's quick,
  but says `the design has more than 1,000,000 shapes`, so the user isn't told of the slip, and is
  led to raise the limit.

README.md says both that `home` refuses such a shape "at once" and that with `--max-shapes` it
"counts the shapes first". If the second is meant to win, rule 11 needs that exception instead.

### For the owner to decide

These are gaps that README.md or NOTES.md names. I tried each, and it could hurt a user.

1. **`home` has no way to bound its search and still give easy routes.** A shape with the right
   blocks that can't be reached took 17 s and 2.9 GB to refuse: `--glue "A+AD B+BF C+CK $rest DK+DGK
   HI+FHI" --shape "A+AB B+BC C+AC $rest DK+DGK HI+FHI"`. README.md offers `--max-shapes`, but that
   limits the design and not the search. On the bug's design, `--after A --max-shapes 1000000` is
   refused, though home is one turn away.
2. **`map` and `same` take memory without a word, unless they're given a limit.** On the bug's
   design, of just eight bonds, `map` had 5.5 GB when I stopped it at 20 s. `same` had 4.1 GB,
   comparing that design with itself.
3. **A file that leaves out a wide turn gets a wrong "dead", with no warning.** On cube4.txt,
   `--glue "Fur+UFr Fdr+DFr Ufr+UFr Ubr+UBr Ufr+URf Ufl+ULf"` has 86,184 shapes. On a copy without
   the six wide turns, it's `Dead design`. Only people who describe their own puzzles can meet this.
4. **A turn named `T2` hides the double of `T`, with no warning.** `--after T2` then makes the other
   turn, and gives the route home from a different shape than `T T`. Printed routes are right. This
   is the open question in NOTES.md, and no supplied puzzle has such names.

### What I tried

- Every command against a separate model, on about 9,000 drawn puzzles: grids, toruses, random turns
  and glued cubes, with turns that undo themselves, move nothing, are described twice, or have names
  like `T2` and `22`. I compared counts, routes and their ties, bottlenecks, effective and full
  glue, and whole surveys in every ranking, with and without `--distinct`. For samples and climbs I
  checked the rows' figures. All agreed.
- `map`, `list` and `home` against that model on about 2,800 more designs, of the supplied puzzles,
  a 5x5x5, a cuboid, two rings and a torus. On about 800 designs of up to 1.8 million shapes, `map`,
  `home`, `same` and `survey` agreed with each other, and a limit of just the atlas's size was met.
- Cubes up to 33x33x33, surveys of 12 million gluings, 1,000 climbs, and an atlas 20,994 turns deep.
  `same` refuses a 50x50 torus and two large geared rings for their symmetries, as README.md allows.
- The least and greatest values of the options, mistyped glue and turns, files that are empty,
  binary, UTF-16, CRLF, piped in or a folder, and output that's full or closed. Nothing panicked.
- README.md's five examples, which print just what it shows.

## 2027-01-09, second review

I looked where the review above didn't. I found one more bug, which costs time, and no wrong route,
count or verdict. The program hasn't changed, so the bug above is still open.

### Bug: `--rank bottlenecks` and `--rank cutoff` take minutes for rows that are found in seconds

    atlas survey puzzles/cube4.txt --bonds 4 --rank bottlenecks

- **The right answer** is ten rows, in about the time that it takes to get every row.
  `atlas survey puzzles/cube4.txt --bonds 4 --top 1000` tries the same gluings, and prints all 292
  rows with their Bottlenecks and Cut off. Its first ten are the very rows wanted. SPEC.md asks for
  quick surveys, and README.md gives no hint that a ranking could cost more than all of that.
- **The program** printed the right rows, but took six to fifteen times as long:

| Survey | All rows (`--top 1000`) | `--rank bottlenecks` | `--rank cutoff` |
|---|---|---|---|
| cube4.txt, `--bonds 4` | 12 to 18 s | 95 to 111 s | 104 s |
| megaminx.txt, `--bonds 4` | 6 to 9 s | 76 s | 91 s |

No design in those two surveys has a bottleneck, but it happens where some do. On cube3.txt,
`--bonds 7 --top 100000` takes 7 s, and with `--rank cutoff` it takes 54 s to print the same lines
in another order.

### For the owner to decide

These are more gaps in what README.md, NOTES.md or a puzzle's file says. I tried each.

1. **`home` can refuse a puzzle that's already home, if a block lacks an inner bond.** On cube3.txt,
   `--glue "U+UF U+UR UF+UFR" --shape U+UF+UR+UFR` says `no turns lead home`, though that's the
   block that the user sees, in its starting place. On cube4.txt,
   `--glue "Ufr+Ufl Ufl+Ubl Ubl+Ubr" --after U2` is two turns from home, with the block where it
   began. NOTES.md says that a shape is its exact bonds, but the message doesn't.
2. **`home` depends on how the puzzle is held.** On cube3.txt,
   `--glue "U+UF FR+DFR" --shape "F+DF DR+DBR"` says `no turns lead home`, while `same` says
   `Same puzzle, with no turns`. On cube4.txt, which has no fixed centers to hold it by,
   `--glue "UFr+UFR Dbl+DBl" --after "Rw Lw'"` only rotates the puzzle, and is two turns from home.
3. **A printed shape that's given back to `--glue` is another design, if the file has glue.** With
   `glue U+UF` in cube3.txt, `home --after U` prints `U+UL`, and `map --glue U+UL` maps `U+UF+UL`.
   README.md says both that any printed shape can be given back to `--glue`, and that `--glue` adds.
4. **"One of each kind" of `neighbors` is easy to get wrong, with no warning.** On a 3x3x3,
   `neighbors U+UF UF+UFR` looks like one of each, but gives 28 of the 48 seams. `survey --bonds 7`
   then tries 1.2 million of the 74 million gluings. Only `map` shows the number of seams.
5. **megaminx.txt doesn't say which way its faces go round, or which way they turn.** Its turns are
   clockwise only if B to F go counterclockwise around A. With `--glue A+AB --shape A+AC` the route
   is `A`, so someone who labels the faces clockwise, and turns clockwise, goes away from home.

### What I tried

- Whole surveys against a new model that explores every gluing by itself: about 9,000 samples, with
  1.7 million gluings. They mixed climbs, limits, starting glue, every ranking, `--top` and
  `--distinct`. The model made its own climbs, and all counts, rows, ties and examples agreed.
- Those were on the supplied puzzles and 14 others, with turns of 2 to 6 steps and one of 20. They
  included a Pyraminx, a Skewb, a Helicopter cube, a face-turning octahedron, a Gigaminx, a Top Spin
  and a 3x3x3x3, whose 384 symmetries are more than a survey's quick search keeps.
- Five commands under valgrind, which has no AVX-512. They printed the same as without it.
- `home` from scrambles of 300 to 2,000 turns, mostly on lightly glued Megaminxes: under 2 s and
  520 MB.
- Larger jobs, which are slow but which I don't count as bugs. On cube3.txt, `--bonds 8` takes 115 s
  against 4 s for `--bonds 7`, and `--bonds 6 --sample 12000000` takes 19 s against 1 s for all
  12.3 million. With 10 bonds, `--climb 3000` takes 26 s, and I stopped `--climb 10000` at 100 s.
- Files reached through links, with odd names, doubled, in Latin-1 or with only CRs, and options
  that are repeated, misplaced or unquoted. Each was read rightly or refused, and nothing panicked.
