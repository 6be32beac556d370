import random
import ./description
import ./model
import ./program
import ./samples
import ./symmetry

test "a scrambled image is reached by the first of the shortest routes to any image" (seed: u32) {
  var rng = random.new(seed)
  design = description.parse(each(samples.winding_cube(), samples.cube3() + "glue UF+UFR DB+DBL"))
  (puzzle, shapes) = (design.puzzle, program.atlas_of(design).shapes)
  symmetries = symmetry.find(puzzle)
  other = image(symmetries[rng.below(symmetries.size)], shapes.mask(rng.below(shapes.size)))
  images = symmetries.map(one => program.pattern_of(puzzle, image(one, other)))
  found = route(turn_table.tables_for(puzzle), symmetries, design.bonds, other)
  expect found is not none
  expect found == model.first_route(puzzle, program.pattern_of(puzzle, design.bonds), images)
}
