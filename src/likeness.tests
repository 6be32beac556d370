import ./description
import ./made_up
import ./mask
import ./model
import ./program
import ./samples

test "the supplied puzzles have all the rotations and reflections of the real ones" {
  (text, count) = each(
    (samples.cube3(), 48),
    (samples.cube4(), 48),
    (samples.megaminx(), 120),
    ("{samples.squares}", 4),
    (samples.ring(9), 2),
    ("pieces a b\nturn T (a b)", 1),
  )

  expect find(description.parse(text).puzzle).size == count
}

test "a likeness never changes how many shapes a design has at each distance" (seed: u32) {
  design = made_up.any_design(seed)
  puzzle = design.puzzle
  expected = model.distances(puzzle, program.pattern_of(puzzle, design.bonds)).values().sorted()
  for likeness in find(puzzle) {
    expect likeness.sorted() == puzzle.all_seams()
    bonds = puzzle.mask_of(mask.seams(design.bonds).map(seam => likeness[seam]))
    expect model.distances(puzzle, program.pattern_of(puzzle, bonds)).values().sorted() == expected
  }
}

test "the search ends on a puzzle whose pieces all touch each other" {
  names = samples.numbered(12)
  puzzle = description.parse(
    "pieces {names}\nturn T ({names})\nturn S (p0 p1) (p2)\nneighbors p0+p2"
  ).puzzle
  expect puzzle.seams.size > 12 and not find(puzzle).is_empty()
}
