import ./description { Design }
import ./made_up
import ./model
import ./program
import ./samples

fn expect_levels_match_model(design: Design) {
  (puzzle, tables) = (design.puzzle, turn_table.tables_for(design.puzzle))
  var wave = Wavefront.new(puzzle.width(), tables.size), found = List<(model.Pattern, Int)>()
  wave.restart(tables, puzzle.mask_of([0]))  // This must leave nothing behind.
  _ = wave.advance(tables, :unlimited)
  wave.restart(tables, design.bonds)
  loop {
    for bonds in wave.shapes.masks().chunks(puzzle.width()) {
      found.push((program.pattern_of(puzzle, bonds), wave.distance))
    }

    if not wave.advance(tables, :unlimited) { break }
  }

  expected = model.distances(puzzle, program.pattern_of(puzzle, design.bonds))
  expect Map.of_pairs(found) == expected and wave.shapes.size == expected.size
}

test "each level has the model's shapes at that distance, on any puzzle" (seed: u32) {
  expect_levels_match_model(made_up.any_design(seed))
}

test "each level has the model's shapes with masks of one, two and three words" {
  expect_levels_match_model(
    description.parse(
      each(
        samples.cube3() + "glue UF+UFR DB+DBL UL+UBL",
        samples.megaminx() + "glue A+AB+AC+ABC L+KL",
        samples.ring(150) + "glue p63+p64+p65+p66+p67+p68 p148+p149",
      )
    )
  )
}

fn shape_count(text: Str, limit: ShapeLimit) -> Size {
  design = description.parse(text)
  tables = turn_table.tables_for(design.puzzle)
  var wave = Wavefront.new(design.puzzle.width(), tables.size)
  wave.restart(tables, design.bonds)
  while wave.advance(tables, limit) {}
  wave.shapes.size
}

test "the limit on shapes is exact" {
  expect shape_count(samples.bicube(), :given(440)) == 440
  expect shape_count(samples.bicube(), :given(439)) fails TooManyShapes { limit: :given(439) }
}
