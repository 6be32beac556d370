import random
import ./description
import ./made_up
import ./mask { Mask }
import ./model { Pattern }
import ./program
import ./puzzle { Puzzle }
import ./samples
import ./shape_limit { TooManyShapes }

test "the route that home prints restores the pattern in the fewest turns" (seed: u32) {
  design = made_up.larger_design(seed, 10, 300)
  (puzzle, shapes) = (design.puzzle, program.atlas_of(design).shapes)
  start = program.pattern_of(puzzle, design.bonds)
  distances = model.distances(puzzle, start)
  for number in [1, shapes.size / 2, shapes.size - 1] {
    pattern = program.pattern_of(puzzle, shapes.mask(number))
    (count, turns) = answer(design, shapes.mask(number), :unlimited).lines()[1].cut_text(" home: ")
    route = turns else ""
    expect model.follow(puzzle, pattern, route) == start
    length = model.single_turns(puzzle, route).size
    expect length == distances.get(pattern)
    expect count == length.with_noun("turn")
  }
}

// Turns move a block as one body, so it keeps its *kind*: the least pattern that it can reach.
fn block_kinds(puzzle: Puzzle, bonds: [u64]) -> List<Pattern> {
  pattern = program.pattern_of(puzzle, bonds)
  kinds = notation.blocks(puzzle, mask.seams(bonds)).map(block => {
    model.distances(puzzle, pattern.filter(((a, _)) => block.has(a))).keys().sorted()[0]
  })

  kinds.sorted()
}

// Returns some light glue, and the same with one bond put elsewhere, so that their blocks differ.
// It may have become another kind of bond, or have joined or left a block.
fn mistaken_glue(puzzle: Puzzle, seed: u32) -> (Mask, Mask) {
  var rng = random.new(seed)
  loop {
    seams = rng.sample(puzzle.all_seams(), rng.between(8, 11))
    (right, wrong) = (puzzle.mask_of(seams[1..]), puzzle.mask_of(seams[..seams.size - 1]))
    if block_kinds(puzzle, right) != block_kinds(puzzle, wrong) { return (right, wrong) }
  }
}

// Many of these designs have far too many shapes to search within a test's time.
test "a shape that isn't made of the design's blocks is refused, whatever the atlas or the limit" (
  seed: u32,
) {
  puzzle = description.parse(each(samples.cube4(), samples.megaminx())).puzzle
  (right, wrong) = mistaken_glue(puzzle, seed)
  for limit in [ShapeLimit.unlimited, :given(1), :given(ShapeLimit.unlimited.shapes())] {
    expect answer(Design { puzzle, bonds: right }, wrong, limit) fails NoRoute { .. }
  }
}

test "a refusal gives the numbers of bonds exactly when they differ" (seed: u32) {
  var rng = random.new(seed)
  design = made_up.any_design(seed)
  (puzzle, start) = (design.puzzle, program.pattern_of(design.puzzle, design.bonds))
  reachable = model.distances(puzzle, start)
  for count in 0..=puzzle.seams.size {
    bonds = made_up.glue(puzzle, count, edit rng)
    if reachable.has(program.pattern_of(puzzle, bonds)) { continue }

    var expected = "no turns lead home from {notation.glue_text(puzzle, bonds)}"
    if count != start.size {
      noun = if count == 1 { "bond" } else { "bonds" }
      expected.add(": it has {count} {noun}, and the design has {start.size}")
    }

    expect said(design, bonds, :unlimited) == expected
  }
}

// Returns what home says, or none if it gives up.
fn said(design: Design, bonds: [u64], limit: ShapeLimit) -> Text? {
  answer(design, bonds, limit) catch failure {
    match failure {
      NoRoute(refusal) => refusal.reason
      TooManyShapes(over) => {
        expect over.limit == limit and limit is not :unlimited
        return none
      }
    }
  }
}

fn expect_limits_to_bound_the_search(design: Design, bonds: [u64]) {
  (puzzle, pattern) = (design.puzzle, program.pattern_of(design.puzzle, bonds))
  near = model.distances(puzzle, program.pattern_of(puzzle, design.bonds))
  far = model.distances(puzzle, pattern)

  // Any search meets the shapes of its route. It needn't go further from either end than the route
  // is long.
  length = near.get(pattern)
  var around = Set<Pattern>()
  for side in [near, far] {
    around.extend(side.filter((_, distance) => distance <= (length else distance)).keys())
  }

  unlimited = said(design, bonds, :unlimited)
  for limit in [1, 2, length else 3, near.size / 2, near.size - 1, near.size, around.size] {
    if limit == 0 { continue }
    limited = said(design, bonds, :given(limit))
    if limit >= min(near.size, around.size) {
      expect limited == unlimited
    } else if limit <= (length else 0) {
      expect limited is none
    } else {
      expect limited is none or limited == unlimited
    }
  }
}

test "a limit only stops home where both its search and the design are over it" (seed: u32) {
  var rng = random.new(seed)
  design = if each(true, false) {
    made_up.any_design(seed)
  } else {
    made_up.larger_design(seed, 10, 200)
  }

  shapes = program.atlas_of(design).shapes
  for number in [0, min(1, shapes.size - 1), rng.below(shapes.size), shapes.size - 1] {
    expect_limits_to_bound_the_search(design, shapes.mask(number))
  }
}

// Such a shape often has the design's blocks, so only a search can tell whether it's out of reach,
// and its own atlas may be far larger than the design's.
test "a limit only stops home where it may, if the bonds have been moved one by one" (seed: u32) {
  var rng = random.new(seed)
  design = made_up.any_design(seed)
  puzzle = design.puzzle
  for _ in 0..8 {
    seams = mask.seams(design.bonds).flat_map(seam => {
      poses = program.atlas_of(Design { puzzle, bonds: puzzle.mask_of([seam]) }).shapes
      mask.seams(poses.mask(rng.below(poses.size)))
    })

    expect_limits_to_bound_the_search(design, puzzle.mask_of(seams))
    expect_limits_to_bound_the_search(Design { puzzle, bonds: puzzle.mask_of(seams) }, design.bonds)
  }
}
