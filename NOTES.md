# Notes

## Open questions about the spec
None.

## Rules that must always hold
1. No permitted turn separates glued pieces, and no turn is refused unless it would.
2. Bonds go where their pieces go, so their number never changes.
3. The atlas has every shape that I can reach, once, and no shape that I can't.
4. A route home restores my bond pattern, and no route does that in fewer turns.
5. Pieces are reported as effectively glued only when no turn in any reachable arrangement
   separates them.
6. A design is called dead only if nothing turns, and a shape is called a bottleneck exactly when
   some two others can't avoid it.
7. A survey tries each gluing once, and gives the same answer every time.
8. On every supplied puzzle, a design is called dead only if the real puzzle, glued that way, can't
   be twisted at all.
9. On every supplied puzzle, pieces are reported as effectively glued only if no twists of the real
   puzzle separate them.
10. A design is called over the limit only if it has more shapes than that.
11. A shape that isn't made of the design's blocks is refused without searching the atlas, with or
    without a limit, unless a block alone can reach over 10,000 shapes, which none can on a supplied
    puzzle.
12. Splitting my scramble or my shape over several `--after` or `--shape`, between any of its turns
    or blocks, never changes the answer.
13. Any shape or design's glue that the program prints can be given back to `--glue` or `--shape`,
    and means the same bonds.
14. Two designs are called the same puzzle exactly when they are. The turns that are printed are
    permitted, and no fewer would show it.
15. With `--distinct`, two live gluings count as one puzzle exactly when `same` says that they are.
16. A design's full glue permits exactly the series of turns that its own glue does.
17. A survey tries the same gluings with `--distinct` as without it, and finds the same ones dead or
    over the limit.
18. Where a puzzle's symmetries can't all be found, `same` and `--distinct` refuse, and never guess.
19. A printed route, read as `--after` reads it, is exactly the turns that were found, and its count
    is in single turns. How it's written has no say in which route is chosen.
20. `map`, `home` and `same` write the same series of turns in the same way.
21. A limit never changes a route or a verdict of `home`. It can only make it give up, and never on
    a design that's within it.

## Other rules that a user would notice
- A design is dead when no turn at all is possible. One whose turns never change the bond pattern,
  like a 4x4x4 that's glued into eight corner blocks, is alive and has one shape.
- One turn is a described turn or its reverse. So a wide turn of the 4x4x4 is one, and a half turn
  is two, unless it's described as a turn of its own.
- Pieces that don't touch are effectively glued only through a chain of neighbors that are.
- The 4x4x4's wide turns are clockwise quarter turns, and come after its faces and slices, in the
  order Uw, Rw, Fw, Dw, Lw, Bw.
- A shape is its exact bonds. A 2x2 block with three of its four bonds has different shapes from one
  with all four, and is printed one bond at a time.
- `home`'s refusal gives the numbers of bonds exactly when they differ. The design's number has no
  noun, as in `it has 0 bonds, and the design has 1`.
- A shape with no bonds is printed as `(no glue)`. As the whole value of a `--glue`, a `--shape` or
  an `--other`, apart from spaces around it, that adds no bonds, as an empty value does. Beside
  other blocks in one value, or in a puzzle's file, it's a mistake.
- In an atlas, shapes that are rotations or mirror images of each other count as different, even
  where turns such as the 4x4x4's `Uw Dw'` only rotate the whole puzzle.
- A symmetry has to fit every piece, even one that has no neighbors or only spins. It needn't keep
  the file's glue, and a turn that's described twice counts once.
- A puzzle whose symmetries are over the limit is refused whatever the designs are, even if they're
  equal or dead. A mistake in the command line or the file is reported first.
- With `--distinct`, a climb still goes by the figures of the gluings as tried, so it may not start
  from the top row. A row's full glue may have more bonds than `--bonds` asked for.
- Several `--after` are one scramble, in the order given, and a message numbers the turns through
  all of them. Several `--shape` or `--other` are one shape, in which a bond that's given twice
  counts once.
- In `--after`, `T2` is two turns of `T` unless a turn has that name, and a message that numbers the
  turns counts it as two.
- `T2'` and `T'2` are both the reverse of `T`, made twice, and count as two turns. But where a turn
  is named `T2`, `T2'` is that turn's reverse.
- In a printed route, a turn that's made twice in a row is one word, `T2` or `T2'`, and a longer run
  pairs off from the left. A name that ends in a digit is no different, so `T1 T1` is `T12`, unless
  a turn has that name. Where a turn is named `T2`, `T T` and `T' T'` are printed as two words. A
  message about a jammed turn names the single turn.
- A turn that undoes itself has no separate reverse, though `T'` is accepted for it.
- Among equally short routes, each step takes the turn that was described first.
- "Effectively glued" names pieces by their starting places, and leaves out the blocks that the glue
  makes by itself. Pieces that never move count as staying together.
- A survey breaks ties by the farthest shape, and then puts the smaller atlas first.
- A sample never repeats a gluing, and becomes the whole survey if it asks for that many.
- A name has no spaces or control characters, and none of `( ) + ' #`. Any of Unicode's spaces, such
  as a no-break space, separates words.
- A name may start with a dash, so `--glue`, `--shape`, `--other` and `--after` take the next
  argument as their value, even if it looks like an option.
- Among shapes that are tied, `map` shows those that come first in `list`.
- Only the default limit's message says that `--max-shapes` raises it. With `--max-shapes 10000000`
  it doesn't, and a survey's heading never does.
- `home` doesn't give up by itself. Without `--max-shapes` it goes on looking, so that no route is
  lost, and README.md says what that can cost.
- The shapes that `home`'s search meets are those around both ends, each counted once, to the end of
  the last level that it looks at. Those that a block reaches alone don't count toward the limit.
- Shapes are numbered in 32 bits, so no limit can be over about 4.29 billion. Without
  `--max-shapes`, `home` gives up only if its search gets that far.
