import random
import ./description
import ./made_up
import ./model
import ./samples

test "the supplied puzzles have all the rotations and reflections of the real ones" {
  (text, count) = each(
    (samples.cube3(), 48),
    (samples.cube4(), 48),
    (samples.megaminx(), 120),
    ("{samples.squares}", 4),
    (samples.ring(9), 2),
    (samples.ring(150), 2),
    (samples.chained_hub(40), 2),
    ("pieces a b\nturn T (a b)", 1),
  )

  expect find(description.parse(text).puzzle).size == count
}

fn expect_symmetries_of_model(puzzle: Puzzle) {
  expected = Set.of(model.symmetries(puzzle).map(places => {
    puzzle.seams.map(seam => puzzle.seam_between(places[seam.low], places[seam.high]))
  }))

  found = find(puzzle)
  expect found[0].is_sorted() and found.size == expected.size
  expect found.all(symmetry => expected.has(symmetry.map(seam => some(seam))))
}

test "the symmetries are the model's, on any puzzle" (seed: u32) {
  expect_symmetries_of_model(made_up.any_design(seed).puzzle)
  expect_symmetries_of_model(made_up.symmetric_puzzle(seed))
}

test "a symmetry has to fit the pieces, and not just the seams" {
  (more, count) = each(
    ("turn A (a) (b)\nturn B (c) (d)", 2),
    ("turn A (a b)\nturn B (c) (d)", 1),
    ("turn A (a b) (x)\nturn B (c d)", 1),
    ("turn A (a b) (x)\nturn B (c d) (y)", 2),
    ("turn A (a b) (x y)\nturn B (c d) (x) (y)", 1),
    ("turn A (a b)\nturn Again (a b)\nturn B (c d)", 2),
  )

  puzzle = description.parse("pieces a b c d x y\nneighbors a+b c+d\n{more}").puzzle
  expect find(puzzle).size == count
  expect_symmetries_of_model(puzzle)
}

// In both of these grids, each place has six neighbors, and any two have two in common. So colors
// can't tell the grids apart until several places are pinned.
test "parts that only look alike aren't taken to each other" {
  rooks = grid("a", [(0, 1), (0, 2), (1, 0), (2, 0)])
  slanted = grid("b", [(0, 1), (1, 0), (1, 1)])
  (text, count) = each(
    ("{rooks}turn T (a0)", 72),
    ("{slanted}turn T (b0)", 12),
    ("{rooks}{slanted}turn T (a0) (b0)", 72 * 12),
  )

  expect find(description.parse(text).puzzle).size == count
}

// A 4x4 grid that wraps around, where places are neighbors if they're one of these steps apart.
fn grid(name: Str, steps: [(Int, Int)]) -> Text {
  var text = "pieces {List.filled_by(16, i => "{name}{i}").join(" ")}\n"
  for i in 0..16 {
    for (down, across) in steps {
      text.add("neighbors {name}{i}+{name}{(i / 4 + down) % 4 * 4 + (i + across) % 4}\n")
    }
  }

  text
}

// Colors don't tell a cycle of four from two of two, so the first place that's tried is a dead end.
test "the search goes back and tries another place" {
  (cycles, count) = each(("(y0 y1) (y2 y3) (y4 y5 y6 y7)", 2), ("(y0 y1 y2 y3) (y4 y5 y6 y7)", 1))
  design = description.parse("""
    pieces a b c d x0 x1 x2 x3 x4 x5 x6 x7 y0 y1 y2 y3 y4 y5 y6 y7
    turn A (a) (b) (x0 x1 x2 x3) (x4 x5) (x6 x7)
    turn B (c) (d) {cycles}
    neighbors a+b c+d
    """)

  expect find(design.puzzle).size == count
}

test "pieces that touch nothing don't add to the count" {
  spare = List.filled_by(200, i => "x{i}").join(" ")
  expect find(description.parse("pieces {spare}\n{samples.cube3()}").puzzle).size == 48
}

test "at a limit it refuses, and never gives a part as the whole" (seed: u32) {
  var rng = random.new(seed)
  puzzle = made_up.symmetric_puzzle(seed)
  all = find(puzzle)
  expect find(puzzle, Limits { ..limits, symmetries: all.size }) == all
  if all.size > 1 {
    expect find(puzzle, Limits { ..limits, symmetries: all.size - 1 }) fails :too_many
  }

  hurried = Limits { ..limits, steps: rng.below(1000) }
  expect (find(puzzle, hurried) catch :too_hard { all }) == all
  expect find(puzzle, Limits { ..limits, steps: 1 }) fails :too_hard
}
