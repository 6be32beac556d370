# Glued Twisting Puzzle Atlas

If you glue some pieces of a twisting puzzle together, some turns jam, and other turns free them
again. `atlas` is a command for people who design such puzzles. It shows what a design can do before
you reach for the glue, finds the way back when you're lost in one, and tries thousands of gluings a
second to find the interesting ones. It comes with the 3x3x3 and 4x4x4 cubes and the Megaminx, and
you can describe other puzzles yourself.

## A first design

These words are used throughout:

- A *seam* is where two neighboring pieces touch, and a *bond* is glue on a seam. `U+UF` is a bond
  between a cube's upper center and its upper front edge. `U+UF+UR` is a *block*, which has a bond
  between every two neighbors in it. Each file in puzzles/ says how its pieces and turns are named.
- A *design* is a puzzle with some bonds. A turn is *jammed* if it would separate two glued pieces,
  and otherwise it's *free*, or permitted. A design is *dead* if all of its turns are jammed.
- A *shape* is a pattern of bonds, whatever the colors are. The starting shape is *home*, and a
  design's *atlas* is all the shapes that it can reach.
- Pieces are *effectively glued* if no series of permitted turns can separate them, even where they
  have no bond.
- A *bottleneck* is a shape that there's no way around. Without it the atlas would fall into parts,
  and it *cuts off* the shapes outside the largest part.
- A *route* is a series of turns. `U` turns the upper face, `U'` is its reverse, `U2` is `U` twice,
  and `U2'` is `U'` twice.

Build the program from this folder:

    stet build -o tmp/atlas

Then `map` reports on a design. This one is a cube with six bonds, and `--top 1` asks for one
example of each kind of shape.

    $ tmp/atlas map puzzles/cube3.txt --top 1 --glue "U+UF+UR D+DB F+FL DF+DFR BR+DBR"
    Start: U+UF+UR D+DB F+FL DF+DFR BR+DBR
    6 bonds on 48 seams, 4,480 shapes

    Turn  At the start   Possible in
    U     free          2,756 shapes
    R     jammed          887 shapes
    F     jammed        1,504 shapes
    D     jammed        2,208 shapes
    L     jammed          887 shapes
    B     jammed        1,068 shapes

    Effectively glued: U+UF+UR+UFR

    Farthest: 3 shapes, 17 turns from home
      U+UF+UL D+DR F+FR BR+DBR BL+UBL
        home by B U' D' L D B L B U2 D F' R2 F' U2

    Bottlenecks: 42 shapes
      U+UB+UR D+DB F+DF UL+UFL DR+DFR
        cuts off 4 shapes; home by L U L' U2 R F U2

So only `U` turns at the start, though every face comes free in some of the 4,480 shapes. The corner
`UFR` never leaves the block beside it, though it has no glue. No shape is more than 17 turns from
home, and each shape that's shown comes with a shortest route there.

## The other commands

`tmp/atlas COMMAND --help` lists a command's options.

### `home` finds the way back

`home` finds a shortest route back to the starting shape, from the turns that you made (`--after`)
or from where the glue is now (`--shape`). It restores the shape, and not the colors. Give one of
the two options, as often as you like, since its values add up as those of `--glue` do.

    $ tmp/atlas home puzzles/cube3.txt --glue "UF+UFR D+DB" --after "U R' D2 L B2 U"
    Shape: D+DF FL+DFL
    4 turns home: L' U' D2

**Hold the puzzle as you held it at the start.** A name such as `UF` stands for a fixed *place*, so
to `home`, a puzzle that's been rotated in your hands is in another shape. It may then give you
turns that you don't need, or say that none lead home.

**If you can't see the bonds inside your blocks, give the design in whole blocks too.** A shape is
its exact bonds, and the block `U+UF+UR+UFR` has four. So a design that's glued as
`U+UF U+UR UF+UFR` lacks one of them, and `home` refuses that block with both numbers of bonds.

Any shape that's printed, even `(no glue)`, can be given back to `--shape` or `--glue`. But
**`--glue` adds to any glue in the puzzle's file,** so a printed shape that's given back to it is
the same design only if the file has no other glue. The supplied files have none.

In every printed route, a turn that's made twice in a row is one word, such as `D2` or `L2'`. **A
pair counts as two turns**, both in the distances and in choosing a shortest route. A longer run
pairs off from the left, so `T T T` is `T2 T`. If a puzzle has a turn named `T2`, then `T2` and
`T2'` mean that turn and its reverse, so `T T` and `T' T'` are printed as they are.

### `same` compares two designs

`same` tells whether a design is the same puzzle as another, just scrambled, rotated or mirrored.
`--other` gives all of the other's glue, without the file's, and is read as `--shape` is.

    $ tmp/atlas same puzzles/cube3.txt --glue "U+UF U+UR FR+DFR" --other "U+UF+UL DB+DBL"
    Design: U+UF+UR+UFR FR+DFR
    Other: U+UF+UL+UFL DB+DBL
    Same puzzle, after 3 turns: U2 R'

It prints each design's *full glue*: its bonds, and one between every two neighbors that no
permitted turns separate. Two designs are the same puzzle when turns take the first's full glue to
the second's, or to its image under a symmetry, so all dead designs are. The turns that are printed
are the fewest that do. The other answers are `Same puzzle, with no turns` and `Different puzzles`,
and all three exit with 0. `--max-shapes` applies to both designs, as they're given.

A *symmetry* rearranges the places so that every seam becomes a seam, and every turn a described
turn or its reverse. Each cube has 48 and the Megaminx 120, and the program finds them itself. It
refuses a puzzle that has **more than 10,000**, counting as one those that move the seams alike, or
whose search takes **more than 100 million steps**, which is about a second. A step is a look at one
place, one seam or one piece of a turn. No supplied puzzle comes near either limit.

### `survey` searches for interesting designs

`survey` tries every *gluing*, which is a way to add `--bonds N` bonds, or a random `--sample` of
them. `--climb N` then takes the best design so far and tries moving each of its bonds, N times
over. Designs are ranked by `--rank farthest`, `shapes`, `bottlenecks` or `cutoff`. Those with the
same figures share a row, where Alike counts them and Cut off is the most that one bottleneck cuts
off. A row's glue can be given to `--glue`.

    $ tmp/atlas survey puzzles/cube3.txt --bonds 10 --sample 10000 --climb 20 --top 2
    Surveyed 16,423 gluings: 12,187 alive, 4,236 dead

    Shapes  Farthest  Bottlenecks  Cut off  Alike  Glue
       726        92          184      124     15  U+UL D+DL+DFL B+UB+BL UR+UBR DF+DR+DFR FR+UFR FL+UFL
       726        91          184      124     15  U+UL D+DL+DFL B+UB+BL DF+DR+DFR DB+DBR FR+UFR FL+UFL

    Dead: 4,236 gluings
      U+UF B+L+UL+DL+BL R+UR UB+UBL DF+FR+DFR FL+UFL
      U+UB L+BL UB+UBL UL+UBL BL+UBL D+DF R+DR UF+UR+UFR+UFL

With **`--distinct`**, each row is one puzzle, as `same` tells them apart, and a second line counts
the puzzles among all the live gluings. It tries the same gluings, and the same ones are dead or
over the limit. It refuses a puzzle whose symmetries `same` would.

    $ tmp/atlas survey puzzles/cube3.txt --bonds 10 --sample 10000 --climb 20 --top 2 --distinct
    Surveyed 16,423 gluings: 12,187 alive, 4,236 dead
    904 different puzzles

    Shapes  Farthest  Bottlenecks  Cut off  Alike  Glue
       726        92          184      124     67  U+UL D+DF+DR+DL+DFR+DFL B+UB+BL+UBL UR+UBR FR+UFR FL+UFL
     7,660        90        1,458      198      6  U+UF+UL+UFL D+DF B+BL UR+UFR+UBR DB+DBL DR+DBR DL+DFL FR+DFR

    Dead: 4,236 gluings
      U+UF B+L+UL+DL+BL R+UR UB+UBL DF+FR+DFR FL+UFL
      U+UB L+BL UB+UBL UL+UBL BL+UBL D+DF R+DR UF+UR+UFR+UFL

Each gluing is then measured by its full glue. A row shows the full glue of the puzzle's gluing with
the greatest Farthest, and of those the first tried, and Alike counts all of its gluings. Rows that
rank equally come in the order that their gluings were tried, and `--top` counts puzzles.

### `list` prints a whole atlas

`list` prints a line for each shape, with tabs between its number, its distance from home, its glue,
and the shape that each possible turn leads to.

### Limits and exit codes

A lightly glued large puzzle can have billions of shapes. So `map`, `list` and `same` give up on a
design that has **more than 10,000,000**, and a survey lists it and goes on. `--max-shapes N`
replaces that limit with a higher or a lower one. A lower one speeds up surveys of the 4x4x4, since
with 12 bonds most gluings have over a million.

`home` has no limit unless it's given one, and then `--max-shapes N` bounds its search. It gives up
only if the search meets more than N shapes and the design has more than N too. Otherwise its answer
is the same as without a limit.

The exit code is 1 if there's no answer (a jammed turn, a shape that can't be reached, too many
shapes, or symmetries that are over the limit), and 2 for a mistake in the command line or the file,
or if the answer can't be written.

## Describing a puzzle

puzzles/ has the 3x3x3 and 4x4x4 cubes and the Megaminx. The 4x4x4 turns its faces (`U`), the slices
beside them (`u`), and both as one body (`Uw`). A puzzle can be of any size.

    # Two overlapping squares:  a b c
    #                           d e f
    pieces a b c d e f
    turn L (a b e d)
    turn R (b c f e)
    neighbors a+b
    glue a+b

- `pieces` names the pieces, before any turn. A name also stands for the place where its piece
  starts.
- `turn` gives cycles of places, which all move as one body: `(a b e d)` takes the piece at a to b,
  and so on. A piece that only spins, like a cube's center, needs a cycle of its own, such as `(U)`.
  The reverse turn `L'` comes for free.
- `neighbors` gives pairs that touch, which are the seams. Any pair that the turns can carry one of
  them to is a seam too, so you needn't list those.
- `glue` is optional, and gives the design's bonds and blocks. `--glue` adds to it.

**Check the number of seams that `map` prints,** since nothing warns you of those that you left out.
Pairs that look alike aren't always carried to each other. On the 3x3x3, `neighbors U+UF UF+UFR`
gives only 28 of the 48 seams, because centers never change places, so each center needs a pair of
its own.

**Only the turns that you describe are tried.** Layers that can turn as one body need a turn of
their own, with the cycles of all of them, as the 4x4x4's `Uw` has those of `U` and `u`. Without it,
glue between those layers jams each of them, so a design that still turns may be called dead, and
pieces that come apart may be called effectively glued.

## Speed and memory

These figures are for four cores with AVX-512. With only AVX2, a job takes up to 40% longer.

| Job | Time | Memory |
|---|---|---|
| `survey` of all 194,580 gluings of a cube with 4 bonds | 0.01 s | 12 MB |
| `survey` of 50,000 of a cube with 7 bonds, and 20 climbs | 0.06 s | 16 MB |
| `survey` of 5,000 of a 4x4x4 with 16 bonds, up to 100,000 shapes | 0.15 s | 17 MB |
| `survey` of 20,000 of a Megaminx with 24 bonds, up to 100,000 shapes | 0.3 s | 20 MB |
| `survey --distinct` of all those with 4 bonds on a cube | 0.03 s | 16 MB |
| `survey --distinct` of the cube with 10 bonds, as above | 0.6 s | 16 MB |
| `survey --distinct` of those 20,000 of a Megaminx | 2.3 s | 44 MB |
| `map` of a Megaminx with 3.8 million shapes | 0.17 s | 155 MB |
| `home` on that Megaminx, from 13 turns away | 0.002 s | 3 MB |
| `same` of two such Megaminxes | 1.3 s | 100 MB |

- `survey` explores an atlas once for all the gluings that are turned, rotated or mirrored copies of
  each other. It counts bottlenecks only where the ranking or a row needs them. Any ranking takes
  about as long as printing every row, or less.
- `--distinct` also finds every live gluing's full glue, and all of its figures, so it takes
  several times as long, or more where few gluings are alike. It keeps a row for each puzzle.
- `same` explores both designs' whole atlases to find their full glue.
- `map` keeps the links between shapes but not their masks, at about 40 bytes a shape.
- `home` searches from both ends, so it seldom sees much of the atlas. With `--max-shapes N`, its
  memory stays in proportion to N, at about 70 bytes a shape on the Megaminx.
- `home` refuses a `--shape` at once if it isn't made of the design's own blocks, as most mistyped
  ones aren't, whatever the limit. But if it has the right blocks and can't be reached, it takes a
  whole atlas to tell, which can be minutes and gigabytes on a lightly glued large puzzle.
  `--max-shapes` bounds that.
- `list` holds the whole atlas, at about 150 bytes a shape, or 200 on the 4x4x4.

## What's proved, and what's only tested

What's proved holds of the code that runs, for every puzzle and design. The tests compare the
program with a slow model that follows the pieces themselves, or with a plain version that holds a
design's whole atlas. They use the supplied puzzles and made-up ones, most of which have up to 50
pieces.

**Turns and bonds.** It's proved that a turn is permitted exactly when it separates no glued pieces.
A design is found dead exactly when no turn is permitted, and a scramble is found jammed exactly
when one of its turns isn't. After a turn, a seam has a bond exactly if the two pieces that came
there were glued. No permitted turn changes the number of bonds, and its reverse brings them back.

**Shapes.** It's proved that the searches of `map`, `list` and `survey` find every shape that can be
reached, once, and no other. In `list`'s atlas each turn leads to the right shape, and has one that
leads back. The distances that are printed, the number of shapes that each turn is possible in, and
which shapes `map` shows are only tested.

**Routes.** It's proved that the routes of `map` and `home` use only permitted turns and restore the
bond pattern, and that no route does so in fewer turns. If `home` finds that no turns lead home,
none do. Which of several shortest routes is taken is only tested, and so is that `home` needs no
search to refuse a shape that isn't made of the design's blocks.

**Effective and full glue.** It's proved that no series of permitted turns separates two neighbors
that are found to be effectively glued. A design's full glue has all of its bonds, and permits
exactly the same series of turns. That no such neighbors are missed is only tested, and a miss could
make `same` call two designs different when they're one puzzle. Joining the neighbors into the
blocks that `map` prints is only tested too.

**The same puzzle.** It's proved that the turns that `same` finds are permitted, and that no fewer
take the first design's full glue to an image of the other's. If it finds that no turns do, none do.
That its turns end at such an image is checked on every call. Finding the symmetries that give the
images is only tested, against every rearrangement of puzzles of up to seven pieces, and by counting
them on some larger ones.

**Bottlenecks.** Which shapes are bottlenecks, and how many each cuts off, is only tested. One step
of finding them is proved: shapes that are equally far from home are put in one group exactly when a
chain of links joins them, however long the chain.

**Limits.** These proofs hold with any limit, and it's proved that `home` gives up only if the
design really has more shapes. It's only tested that the other commands call a design over the limit
exactly when it is, that the default applies to each of them, and that a limit doesn't change which
route `home` takes.

**Surveys.** A survey's counts, rows and ranking are only tested, because it often gives a gluing
the result of another that's alike, or calls it over the limit without a whole search. The tests
also check that it tries each gluing once, that `--distinct` counts two gluings as one puzzle
exactly when `same` would, and that no ranking takes much longer than printing every row.

**Reading and printing.** Reading the file and the options, and putting an answer into words, are
only tested. The tests read printed routes and glue back and try them on the model, and check that
splitting a scramble or a shape over several options doesn't change the answer.

**The real puzzles.** The proofs know only the turns that are described. The supplied files are
tested against a model of each real puzzle, in which any layers can turn together. Every described
turn is a real twist, and no design that can be twisted is called dead. On random designs of up to
100 shapes, no twists separate pieces that are reported as effectively glued.

The proofs are about the answers that are given, so they don't rule out a crash or a search that
never ends.

## Working on the program

`stet test` runs the tests, `stet test --scripts` adds those in test/ that run the built program,
and `stet prove` proves the claims. NOTES.md has the rules that must always hold.

- src/main.stet reads the command line. It leaves the answers to survey.stet and to the four modules
  whose names end in `_command`.
- src/explorer.stet is the search that every command but `list` uses, and search.stet has the
  argument for it. reach.stet says what a route, a distance and an atlas mean in the claims, and
  longer lemmas are in src/proofs/.
- A module's tests are beside it, and those of each whole command are in src/end_to_end/. They share
  the slow model in model.tests, and the puzzles in samples.tests and made_up.tests.
