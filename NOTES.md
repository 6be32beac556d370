# Notes

## Rules that must always hold
1. No permitted turn separates glued pieces, and no turn is refused unless it would.
2. Bonds go where their pieces go, so their number never changes.
3. The atlas has every shape that I can reach, once, and no shape that I can't.
4. A route home restores my bond pattern, and no route does that in fewer turns.
5. Pieces are reported as effectively glued only when no turn in any reachable arrangement
   separates them. On a supplied puzzle, that goes for every twist of the real one.
6. A design is called dead only if nothing turns. On a supplied puzzle, that goes for every twist of
   the real one.
7. A shape is called a bottleneck exactly when some two others can't avoid it.
8. A survey tries each gluing once, and gives the same answer every time. With `--distinct` or
   without it, it tries the same gluings, and finds the same ones dead or over the limit.
9. A design is called over the limit only if it has more shapes than that. Giving up on such a
   design is all that a limit can do to `home`, so it never changes a route or a verdict.
10. A shape that isn't made of the design's blocks is refused without searching the atlas, with or
    without a limit, unless a block alone can reach over 10,000 shapes, which none can on a supplied
    puzzle.
11. Splitting my scramble or my shape over several `--after` or `--shape`, between any of its turns
    or blocks, never changes the answer.
12. `map`, `home` and `same` write a series of turns in the same way. Read as `--after` reads it,
    it's exactly the turns that were found, and its count is in single turns.
13. Any shape or design's glue that the program prints can be given back to `--glue` or `--shape`,
    and means the same bonds. But `--glue` adds them to the file's glue, so they're the same design
    only if the file has no other glue.
14. `same` calls two designs the same puzzle exactly when they are, and `--distinct` counts two live
    gluings as one exactly then. The turns that `same` prints are permitted, and no fewer would
    show it.
15. A design's full glue permits exactly the series of turns that its own glue does.
16. Where a puzzle's symmetries can't all be found, `same` and `--distinct` refuse, and never guess.

## Other rules that a user would notice

Shapes and glue:
- A design whose turns never change the bond pattern, like a 4x4x4 that's glued into eight corner
  blocks, is alive and has one shape.
- In an atlas, shapes that are rotations or mirror images of each other count as different, even
  where turns such as the 4x4x4's `Uw Dw'` only rotate the whole puzzle.
- A block that lacks one of its inner bonds is printed one bond at a time.
- As the whole value of a `--glue`, a `--shape` or an `--other`, apart from spaces around it,
  `(no glue)` adds no bonds, as an empty value does. Beside other blocks in one value, or in a
  puzzle's file, it's a mistake.
- A bond that's given twice counts once, in one value or in several.
- `home`'s refusal gives the numbers of bonds exactly when they differ. The design's number has no
  noun, as in `it has 0 bonds, and the design has 1`.
- "Effectively glued" names pieces by their starting places, and leaves out the blocks that the glue
  makes by itself. Pieces that never move count as staying together, and pieces that don't touch are
  effectively glued only through a chain of neighbors that are.

Turns and names:
- One turn is a described turn or its reverse. So a wide turn of the 4x4x4 is one, and so is a half
  turn that's described as a turn of its own.
- A turn that undoes itself has no separate reverse, though `T'` is accepted for it.
- `T'2` is accepted for `T' T'`.
- A name that ends in a digit is doubled like any other, so `T1 T1` is printed as `T12`, unless a
  turn has that name.
- Several `--after` are made in the order given. A message about a jam names the single turn, and
  numbers the turns through all of them, counting a pair as two.
- The 4x4x4's wide turns are clockwise quarter turns, and come after its faces and slices, in the
  order Uw, Rw, Fw, Dw, Lw, Bw.
- A name has no spaces or control characters, and none of `( ) + ' #`. Any of Unicode's spaces, such
  as a no-break space, separates words.
- A name may start with a dash, so `--glue`, `--shape`, `--other` and `--after` take the next
  argument as their value, even if it looks like an option.

Ties and surveys:
- Among equally short routes, each step takes the turn that was described first.
- Among shapes that are tied, `map` shows those that come first in `list`.
- A survey breaks ties by the farthest shape, and then puts the smaller atlas first.
- A sample becomes the whole survey if it asks for that many gluings.
- With `--distinct`, a climb goes by the figures of the gluings as tried, so it may not start from
  the top row. A row's full glue may have more bonds than `--bonds` asked for.

Symmetries and limits:
- A symmetry has to fit every piece, even one that has no neighbors or only spins. It needn't keep
  the file's glue, and a turn that's described twice counts once.
- A puzzle whose symmetries are over the limit is refused whatever the designs are, even if they're
  equal or dead. A mistake in the command line or the file is reported first.
- Only the default limit's message says that `--max-shapes` raises it. With `--max-shapes 10000000`
  it doesn't, and a survey's heading never does.
- The shapes that `home`'s search meets are those around both ends, each counted once, to the end of
  the last level that it looks at. Those that a block reaches alone don't count toward the limit.
- Shapes are numbered in 32 bits, so no limit can be over about 4.29 billion. Without
  `--max-shapes`, `home` gives up only if its search gets that far.
