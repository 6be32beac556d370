import random
import ./description { Design }
import ./made_up
import ./program
import ./puzzle { Puzzle }
import ./sameness
import ./samples
import ./symmetry

fn signature_of(puzzle: Puzzle, symmetries: [Symmetry], bonds: Mask) -> Mask {
  var freest = Freest.new(turn_table.tables_for(puzzle), puzzle.width())
  freest.look_at(program.atlas_of(Design { puzzle, bonds }).shapes.masks())
  freest.signature(symmetries)
}

test "two shapes have one signature exactly when turns take one to an image of the other" (
  seed: u32,
) {
  var rng = random.new(seed)
  puzzle = made_up.symmetric_puzzle(seed)
  (tables, symmetries) = (turn_table.tables_for(puzzle), symmetry.find(puzzle))
  count = min(rng.between(1, 3), puzzle.seams.size)
  shapes = List.filled_by(8, _ => made_up.glue(puzzle, count, edit rng))
  signatures = shapes.map(bonds => signature_of(puzzle, symmetries, bonds))
  for j, second in shapes {
    for i, first in shapes[..j] {
      expect (signatures[i] == signatures[j])
        == (sameness.route(tables, symmetries, first, second) is not none)
    }
  }
}

test "every image of a design has its signature, even if one turn is described twice" {
  again = "turn Again (U) (UF UL UB UR) (UFR UFL UBL UBR)"
  design = description.parse(
    each(
      samples.winding_cube(),
      "{samples.winding_cube()}\n{again}",
      samples.megaminx() + "glue A+AB+AC+ABC KL+JKL",
    )
  )

  symmetries = symmetry.find(design.puzzle)
  images = symmetries.map(one => sameness.image(one, design.bonds))
  expect Set.of(images.map(bonds => signature_of(design.puzzle, symmetries, bonds))).size == 1
}
