import random
import ./description
import ./model { Pattern }
import ./samples

test "the route that home prints restores the pattern in the fewest turns" (seed: u32) {
  design = model.larger_design(seed, 10, 300)
  (puzzle, shapes) = (design.puzzle, model.explored(design).shapes)
  start = model.pattern_of(puzzle, design.bonds)
  distances = model.distances(puzzle, start)
  for number in [1, shapes.size / 2, shapes.size - 1] {
    pattern = model.pattern_of(puzzle, shapes.mask(number))
    (count, turns) = home(design, shapes.mask(number), none).lines()[1].cut_text(" home: ")
    route = turns else ""
    expect model.follow(puzzle, pattern, route) == start
    length = model.single_turns(puzzle, route).size
    expect length == distances.get(pattern)
    expect count == length.with_noun("turn")
  }
}

// Turns move a block as one body, so it keeps its *kind*: the least pattern that it can reach.
fn block_kinds(puzzle: Puzzle, bonds: [u64]) -> List<Pattern> {
  pattern = model.pattern_of(puzzle, bonds)
  kinds = notation.blocks(puzzle, mask.seams(bonds)).map(block => {
    model.distances(puzzle, pattern.filter(((a, _)) => block.has(a))).keys().sorted()[0]
  })

  kinds.sorted()
}

// Returns some light glue, and the same with one bond put elsewhere, so that their blocks differ.
// It may have become another kind of bond, or have joined or left a block.
fn mistaken_glue(puzzle: Puzzle, seed: u32) -> (Mask, Mask) {
  var rng = random.new(seed)
  all = List<Size>.filled_by(puzzle.seams.size, seam => seam)
  loop {
    seams = rng.sample(all, rng.between(8, 11))
    (right, wrong) = (puzzle.mask_of(seams[1..]), puzzle.mask_of(seams[..seams.size - 1]))
    if block_kinds(puzzle, right) != block_kinds(puzzle, wrong) { return (right, wrong) }
  }
}

// Many of these designs have far too many shapes to search within a test's time.
test "a shape that isn't made of the design's blocks is refused, whatever the atlas's size" (
  seed: u32,
) {
  puzzle = description.parse(each(samples.cube4(), samples.megaminx())).puzzle
  (right, wrong) = mistaken_glue(puzzle, seed)
  expect home(Design { puzzle, bonds: right }, wrong, none) fails NoRoute { .. }
}

test "same says what the model does, on any puzzle" (seed: u32) {
  var rng = random.new(seed)
  puzzle = if each(true, false) {
    model.symmetric_puzzle(seed)
  } else {
    model.random_design(seed).puzzle
  }

  all = List<Size>.filled_by(puzzle.seams.size, seam => seam)
  designs =
    List.filled_by(4, _ => puzzle.mask_of(rng.sample(all, min(rng.between(1, 2), all.size))))
  full = designs.map(bonds => model.full_glue(puzzle, model.pattern_of(puzzle, bonds)))
  symmetries = model.symmetries(puzzle)
  for i, bonds in designs {
    for j, other in designs {
      images = symmetries.map(places => model.image(full[j], places))
      lines = same(Design { puzzle, bonds }, other, atlas.most_shapes).lines().map(line => "{line}")
      expect lines.size == 3
      expect pattern_in(puzzle, lines[0].trim_prefix("Design: ")) == full[i]
      expect pattern_in(puzzle, lines[1].trim_prefix("Other: ")) == full[j]
      expect lines[2] == verdict_for(puzzle, model.first_route(puzzle, full[i], images))
    }
  }
}

fn pattern_in(puzzle: Puzzle, glue: Str) -> Pattern {
  var bonds = puzzle.mask_of([])
  notation.add_glue(edit bonds, puzzle, glue)
  model.pattern_of(puzzle, bonds)
}

fn verdict_for(puzzle: Puzzle, route: List<Size>?) -> Text {
  turns = route else return "Different puzzles"
  match turns.size {
    0 => "Same puzzle, with no turns"
    1 => "Same puzzle, after 1 turn: {model.written(puzzle, turns)}"
    else => "Same puzzle, after {turns.size} turns: {model.written(puzzle, turns)}"
  }
}
