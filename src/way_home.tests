import ./atlas_distances
import ./description { Design }
import ./made_up
import ./model
import ./plain_route
import ./program
import ./samples

fn expect_plain_routes(design: Design, stride: Size) {
  (tables, explored) = (turn_table.tables_for(design.puzzle), program.atlas_of(design))
  distances = atlas_distances.of(explored.graph)
  for shape in 0..explored.shapes.size by stride {
    (bonds, route) =
      (explored.shapes.mask(shape), plain_route.find(explored.graph, distances, shape))
    expect find(design.puzzle, tables, design.bonds, bonds, :unlimited) == route
  }
}

test "every route is the plain version's, on any puzzle" (seed: u32) {
  expect_plain_routes(made_up.any_design(seed), 1)
}

test "routes are the plain version's, on the supplied puzzles" {
  (text, stride) = each(
    (samples.winding_cube(), 29),
    (samples.cube4() + "glue Ufr+Ufl+Ubl+Ubr Fur+Ful+Fdl", 7),
    (samples.megaminx() + "glue AB+ABC KL+JKL L+GL", 401),
  )

  expect_plain_routes(description.parse(text), stride)
}

test "there's a route from just the shapes that can be reached" (seed: u32) {
  design = made_up.any_design(seed)
  (puzzle, tables) = (design.puzzle, turn_table.tables_for(design.puzzle))
  reachable = model.distances(puzzle, program.pattern_of(puzzle, design.bonds))
  for moved in mask.seams(design.bonds) {
    for seam in 0..puzzle.seams.size {
      bonds = puzzle.mask_of(mask.seams(design.bonds).map(n => if n == moved { seam } else { n }))
      expect find(puzzle, tables, design.bonds, bonds, :unlimited).map(route => route.size)
        == reachable.get(program.pattern_of(puzzle, bonds))
    }
  }
}

test "the whole atlas gives the same routes, and is refused just if it's over the limit" (
  seed: u32,
) {
  design = made_up.any_design(seed)
  (tables, shapes) = (turn_table.tables_for(design.puzzle), program.atlas_of(design).shapes)
  for shape in 0..shapes.size {
    bonds = shapes.mask(shape)
    expect from_whole_atlas(tables, design.bonds, bonds, :given(shapes.size))
      == from_both_ends(tables, design.bonds, bonds, :given(shapes.size))
    if shapes.size > 1 {
      too_few = ShapeLimit.given(shapes.size - 1)
      expect from_whole_atlas(tables, design.bonds, bonds, too_few) fails TooManyShapes { .. }
    }
  }
}
