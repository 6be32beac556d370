import ./description { Design }
import ./made_up
import ./model
import ./plain_route
import ./program
import ./samples

fn expect_shortest_routes(design: Design) {
  puzzle = design.puzzle
  atlas = program.atlas_of(design)
  start = program.pattern_of(puzzle, design.bonds)
  expected = model.distances(puzzle, start)
  found = of(atlas.graph)
  for shape, pattern in program.patterns_in(puzzle, atlas) {
    route = plain_route.find(atlas.graph, found, shape)
    expect expected.get(pattern) == Int(found[shape]) and route.size == found[shape]

    var reached = pattern
    for turn in route {
      reached = model.after(reached, puzzle.turns[turn]) else panic("jammed")
    }

    expect reached == start
  }
}

test "every route restores the pattern in the fewest turns, on any puzzle" (seed: u32) {
  expect_shortest_routes(made_up.any_design(seed))
}

test "every route restores the pattern in the fewest turns, on a cube" {
  expect_shortest_routes(description.parse(samples.cube3() + "glue UF+UFR DB+DBL U+UL"))
}
