import ./description
import ./made_up
import ./model

// Whether making one turn first never changes what the other does to a bond, or whether it cuts it.
fn are_independent(puzzle: Puzzle, a: Turn, b: Turn) -> Bool {
  puzzle.seams.all(seam => {
    bond: model.Pattern = [(seam.low, seam.high)]
    (after_a, after_b) = (model.after(bond, a), model.after(bond, b))
    (a_then_b, b_then_a) = (model.after(after_a else bond, b), model.after(after_b else bond, a))
    (a_then_b is none) == (after_b is none)
      and (b_then_a is none) == (after_a is none)
      and (a_then_b else (after_a else bond)) == (b_then_a else (after_b else bond))
  })
}

fn expect_apart_only_if_independent(puzzle: Puzzle) {
  for a in puzzle.turns {
    for b in puzzle.turns {
      is_apart = Spin.new(puzzle, a).is_apart_from(Spin.new(puzzle, b))
      expect are_independent(puzzle, a, b) or not is_apart
    }
  }
}

test "turns that are apart don't affect each other, on any puzzle" (seed: u32) {
  expect_apart_only_if_independent(made_up.any_design(seed).puzzle)
}

test "a turn isn't apart from one that takes bonds to where it's jammed" {
  // S only spins a, so T is the only one that moves a seam.
  text = "pieces a b c d\nturn T (a c) (b d)\nturn S (a)\nneighbors a+b"
  expect_apart_only_if_independent(description.parse(text).puzzle)
}
