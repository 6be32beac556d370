import bitset { BitSet }
import random
import ./atlas { Atlas }
import ./description { Design }
import ./graph { Shape, home }
import ./made_up
import ./model
import ./notation
import ./program
import ./samples
import ./shape_limit { TooManyShapes }

fn found_for(design: Design) -> Mask {
  find(design.puzzle, turn_table.tables_for(design.puzzle), program.tree_of(design), design.bonds)
}

test "neighbors are effectively glued exactly when no arrangement separates them" (seed: u32) {
  design = made_up.any_design(seed)
  puzzle = design.puzzle
  parted = model.separable_pieces(puzzle, program.pattern_of(puzzle, design.bonds))
  expect program.pattern_of(puzzle, found_for(design))
    == model.neighbors(puzzle).filter(pair => not parted.has(pair))
}

fn glue_found(text: Str) -> Text {
  design = description.parse(text)
  notation.glue_text(design.puzzle, found_for(design))
}

test "a pair that's only separated after it has come back to the same shape isn't reported" {
  // With no glue there's just one shape, in which nothing cuts c+d. But T takes that pair to a+b.
  expect glue_found("pieces a b c d\nturn T (a c) (b d)\nturn S (a)\nneighbors a+b") == "(no glue)"
}

test "a corner is held by two edges that are glued to their center" {
  // The two edges jam both side faces that the corner is in, wherever U takes them.
  expect glue_found(samples.cube3() + "glue U+UF U+UR").words().has("U+UF+UR+UFR")
}

test "the pieces of a dead design are one block" {
  expect glue_found(samples.squares + "glue a+b+c") == "a+b+c+d+e+f"
}

type Position { shape: Shape, seam: Size }

// The plain version follows each pair of neighbors through the atlas, and visits every combination
// of a shape and the seam that the pair is at.
fn plain_find(puzzle: Puzzle, tables: [TurnTable], atlas: Atlas) -> Mask {
  carried = puzzle.turns.map(turn => {
    List.filled_by(puzzle.seams.size, seam => puzzle.seam_after(seam, turn))
  })

  var together = atlas.shapes.mask(home).list()
  for seam in 0..puzzle.seams.size {
    if mask.has(together, seam) { continue }
    if seams_at_home(seam, carried, tables, atlas) is some(seams) {
      for other in seams { mask.add(edit together, other) }
    }
  }

  together
}

// Follows the pair that starts at a seam, and returns none as soon as a turn separates it.
// Otherwise it returns each seam that the pair can be at in the starting shape. The pairs that
// start at those have the same future, so they stay together too.
fn seams_at_home(
  start: Size,
  carried: [List<Size?>],
  tables: [TurnTable],
  atlas: Atlas,
) -> List<Size>? {
  var seen = BitSet.of([start]), waiting = Deque<Position>(), at_home = List<Size>()
  waiting.push_back(Position { shape: home, seam: start })
  while waiting.pop_front() is some(here) {
    if here.shape == home { at_home.push(here.seam) }
    for turn, next in atlas.graph.links_from(here.shape) {
      if not tables[turn].permits(atlas.shapes.mask(here.shape)) { continue }
      seam = try carried[turn][here.seam]
      if seen.add(Int(next) * carried[turn].size + seam) {
        waiting.push_back(Position { shape: next, seam })
      }
    }
  }

  at_home
}

test "it matches the plain version on designs of the supplied puzzles" (seed: u32) {
  puzzle = description.parse(each(samples.cube3(), samples.cube4(), samples.megaminx())).puzzle
  tables = turn_table.tables_for(puzzle)
  var rng = random.new(seed), explored = Atlas.new(puzzle)
  loop {
    bonds = made_up.glue(puzzle, rng.between(2, puzzle.seams.size / 4), edit rng)
    explored.explore(tables, bonds, :given(300)) catch TooManyShapes(_) { continue }
    if explored.shapes.size < 10 { continue }
    expect found_for(Design { puzzle, bonds }) == plain_find(puzzle, tables, explored)
    return
  }
}

// The proof would still hold if nothing were ever found, so this is what shows that none is missed.
test "it matches the plain version on larger made-up puzzles" (seed: u32) {
  design = made_up.larger_design(seed, 100, 2000)
  tables = turn_table.tables_for(design.puzzle)
  expect found_for(design) == plain_find(design.puzzle, tables, program.atlas_of(design))
}
