import ./atlas_distances
import ./description { Design }
import ./made_up
import ./model
import ./plain_route
import ./program
import ./samples

fn expect_plain_routes(design: Design) {
  (tables, tree) = (turn_table.tables_for(design.puzzle), program.tree_of(design))
  explored = program.atlas_of(design)
  distances = atlas_distances.of(explored.graph)
  expect tree.shape_count() == explored.shapes.size
  for shape in 0..tree.shape_count() {
    bonds = tree.bonds_of(tables, design.bonds, shape)
    number = explored.shapes.find(bonds) else panic("the tree has a shape that can't be reached")
    expect tree.distance(shape) == distances[number]
    expect tree.route_back(tables, shape) == plain_route.find(explored.graph, distances, number)
  }
}

test "a tree's routes are the plain version's, on any puzzle" (seed: u32) {
  expect_plain_routes(made_up.any_design(seed))
}

test "a tree's routes are the plain version's, on the supplied puzzles" {
  expect_plain_routes(
    description.parse(
      each(
        samples.bicube(),
        samples.cube4() + "glue Ufr+Ufl+Ubl+Ubr Fur+Ful+Fdl",
        samples.megaminx() + "glue AB+ABC L+KL",
      )
    )
  )
}

test "the farthest shape from each is the model's" (seed: u32) {
  design = made_up.any_design(seed)
  (tables, tree) = (turn_table.tables_for(design.puzzle), program.tree_of(design))
  starts = List<Size>.filled_by(70, i => i * 7 % tree.shape_count())
  found = tree.farthest_from(starts)
  for i in [0, 1, 63, 64, 69] {
    pattern = program.pattern_of(design.puzzle, tree.bonds_of(tables, design.bonds, starts[i]))
    expect found[i] == model.distances(design.puzzle, pattern).values().max()
  }
}
