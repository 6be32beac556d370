import ./description { Design }
import ./model
import ./routes
import ./samples

fn expect_plain_routes(design: Design) {
  (tables, tree) = (turn_table.tables_for(design.puzzle), model.tree_of(design))
  explored = model.explored(design)
  distances = routes.distances(explored.graph)
  expect tree.shape_count() == explored.shapes.size
  for shape in 0..tree.shape_count() {
    bonds = tree.bonds_of(tables, design.bonds, shape)
    number = explored.shapes.find(bonds) else panic("the tree has a shape that can't be reached")
    expect tree.distance(shape) == distances[number]
    expect tree.route_back(tables, shape) == routes.route_home(explored.graph, distances, number)
  }
}

test "a tree's routes are the plain version's, on any puzzle" (seed: u32) {
  expect_plain_routes(model.random_design(seed))
}

test "a tree's routes are the plain version's, on the supplied puzzles" {
  expect_plain_routes(
    description.parse(
      each(
        samples.bicube(),
        samples.cube4() + "glue Ufr+Ufl+Ubl+Ubr Fur+Ful+Fdl",
        samples.megaminx() + "glue AB+ABC L+KL",
      )
    )
  )
}
