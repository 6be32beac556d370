import ./description { Design }
import ./model
import ./notation
import ./samples

fn found_for(design: Design) -> Mask {
  find(design.puzzle, turn_table.tables_for(design.puzzle), model.explored(design))
}

test "neighbors are effectively glued exactly when no arrangement separates them" (seed: u32) {
  design = model.random_design(seed)
  puzzle = design.puzzle
  parted = model.separable_pieces(puzzle, model.pattern_of(puzzle, design.bonds))
  neighbors = puzzle.seams.map(seam => (seam.low, seam.high))
  expect model.pattern_of(puzzle, found_for(design))
    == neighbors.filter(pair => not parted.has(pair))
}

fn glue_found(text: Str) -> Text {
  design = description.parse(text)
  notation.glue_text(design.puzzle, found_for(design))
}

test "a pair that's only separated after it has come back to the same shape isn't reported" {
  // With no glue there's just one shape, in which nothing cuts c+d. But T takes that pair to a+b.
  expect glue_found("pieces a b c d\nturn T (a c) (b d)\nturn S (a)\nneighbors a+b") == "(no glue)"
}

test "a corner is held by two edges that are glued to their center" {
  // The two edges jam both side faces that the corner is in, wherever U takes them.
  expect glue_found(samples.cube3() + "glue U+UF U+UR").words().has("U+UF+UR+UFR")
}

test "the pieces of a dead design are one block" {
  expect glue_found(samples.squares + "glue a+b+c") == "a+b+c+d+e+f"
}
