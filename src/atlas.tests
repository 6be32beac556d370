import ./description { Design }
import ./made_up
import ./model
import ./program
import ./samples
import ./shape_limit { TooManyShapes }

fn expect_atlas_matches_model(design: Design) {
  (puzzle, tables) = (design.puzzle, turn_table.tables_for(design.puzzle))
  var atlas = Atlas.new(puzzle)
  atlas.explore(tables, puzzle.mask_of([0]), :unlimited)  // This must leave nothing behind.
  atlas.explore(tables, design.bonds, :unlimited)

  patterns = program.patterns_in(puzzle, atlas)
  start = program.pattern_of(puzzle, design.bonds)
  expect patterns[graph.home] == start
  expect patterns.sorted() == model.distances(puzzle, start).keys().sorted()
  expect turn_table.is_dead(tables, design.bonds)
    == puzzle.turns.all(turn => model.after(start, turn) is none)
  for shape, pattern in patterns {
    expect atlas.graph.links_from(shape).map(next => patterns[next])
      == puzzle.turns.map(turn => model.after(pattern, turn) else pattern)
  }
}

test "the atlas has the model's shapes and turns on any puzzle" (seed: u32) {
  expect_atlas_matches_model(made_up.any_design(seed))
}

test "the atlas has the model's shapes and turns with masks of one, two and three words" {
  expect_atlas_matches_model(
    description.parse(
      each(
        samples.cube3() + "glue UF+UFR DB+DBL",
        samples.megaminx() + "glue A+AB+AC+ABC L+KL",
        samples.ring(150) + "glue p63+p64+p65+p66+p67+p68 p148+p149",
      )
    )
  )
}

fn shape_count(text: Str, limit: ShapeLimit) -> Size {
  design = description.parse(text)
  var atlas = Atlas.new(design.puzzle)
  atlas.explore(turn_table.tables_for(design.puzzle), design.bonds, limit)
  atlas.shapes.size
}

test "the limit on shapes is exact" {
  // A corner has 8 places, and can have its edge on any of 3 sides.
  text = samples.cube3() + "glue UF+UFR"
  expect shape_count(text, :given(24)) == 24
  expect shape_count(text, :given(23)) fails TooManyShapes { limit: :given(23) }
}

test "a puzzle with no seams has one shape" {
  expect shape_count("pieces a b\nturn T (a b)", :given(1)) == 1
}

test "the Bicube has its known number of shapes" {
  expect shape_count(samples.bicube(), :unlimited) == 440
}
