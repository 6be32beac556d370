# Reviews

## 2027-01-09

I found one bug, which costs time and memory, and no wrong route, count or verdict.

### Bug: with `--max-shapes`, `home` searches the whole atlas before it refuses a mistyped shape

    rest="GH+GHL IJ+IJL DE+DEG EF+EFH JK+JKL"
    atlas home puzzles/megaminx.txt --glue "A+AD B+BF C+CK $rest" \
      --shape "A+AB B+BC D+AD $rest" --max-shapes 1000000000

- **The right answer** is `no turns lead home from …`, at once. The shape has a bond on the center
  D where the design has one on C, so it isn't made of the design's blocks. Rule 11 in NOTES.md says
  that such a shape "is refused without searching the atlas", and makes no exception for a limit.
  Without `--max-shapes`, the answer takes under 0.1 s.
- **The program** gave that answer after 85 s and 3.7 GB. With `--max-shapes 1000000` it's quick,
  but says `the design has more than 1,000,000 shapes`, so the user isn't told of the slip, and is
  led to raise the limit.

README.md says both that `home` refuses such a shape "at once" and that with `--max-shapes` it
"counts the shapes first". If the second is meant to win, rule 11 needs that exception instead.

### For the owner to decide

These are gaps that README.md or NOTES.md names. I tried each, and it could hurt a user.

1. **`home` has no way to bound its search and still give easy routes.** A shape with the right
   blocks that can't be reached took 17 s and 2.9 GB to refuse: `--glue "A+AD B+BF C+CK $rest DK+DGK
   HI+FHI" --shape "A+AB B+BC C+AC $rest DK+DGK HI+FHI"`. README.md offers `--max-shapes`, but that
   limits the design and not the search. On the bug's design, `--after A --max-shapes 1000000` is
   refused, though home is one turn away.
2. **`map` and `same` take memory without a word, unless they're given a limit.** On the bug's
   design, of just eight bonds, `map` had 5.5 GB when I stopped it at 20 s. `same` had 4.1 GB,
   comparing that design with itself.
3. **A file that leaves out a wide turn gets a wrong "dead", with no warning.** On cube4.txt,
   `--glue "Fur+UFr Fdr+DFr Ufr+UFr Ubr+UBr Ufr+URf Ufl+ULf"` has 86,184 shapes. On a copy without
   the six wide turns, it's `Dead design`. Only people who describe their own puzzles can meet this.
4. **A turn named `T2` hides the double of `T`, with no warning.** `--after T2` then makes the other
   turn, and gives the route home from a different shape than `T T`. Printed routes are right. This
   is the open question in NOTES.md, and no supplied puzzle has such names.

### What I tried

- Every command against a separate model, on about 9,000 drawn puzzles: grids, toruses, random turns
  and glued cubes, with turns that undo themselves, move nothing, are described twice, or have names
  like `T2` and `22`. I compared counts, routes and their ties, bottlenecks, effective and full
  glue, and whole surveys in every ranking, with and without `--distinct`. For samples and climbs I
  checked the rows' figures. All agreed.
- `map`, `list` and `home` against that model on about 2,800 more designs, of the supplied puzzles,
  a 5x5x5, a cuboid, two rings and a torus. On about 800 designs of up to 1.8 million shapes, `map`,
  `home`, `same` and `survey` agreed with each other, and a limit of just the atlas's size was met.
- Cubes up to 33x33x33, surveys of 12 million gluings, 1,000 climbs, and an atlas 20,994 turns deep.
  `same` refuses a 50x50 torus and two large geared rings for their symmetries, as README.md allows.
- The least and greatest values of the options, mistyped glue and turns, files that are empty,
  binary, UTF-16, CRLF, piped in or a folder, and output that's full or closed. Nothing panicked.
- README.md's five examples, which print just what it shows.
