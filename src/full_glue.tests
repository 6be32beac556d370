import ./description { Design }
import ./made_up
import ./model
import ./notation
import ./program
import ./samples

fn full_glue_of(design: Design) -> Mask {
  of(design.puzzle, turn_table.tables_for(design.puzzle), design.bonds, :unlimited)
}

test "the full glue is the model's, and is its own full glue" (seed: u32) {
  design = made_up.any_design(seed)
  (puzzle, full) = (design.puzzle, full_glue_of(design))
  expect program.pattern_of(puzzle, full)
    == model.full_glue(puzzle, program.pattern_of(puzzle, design.bonds))
  expect full_glue_of(Design { puzzle, bonds: full }) == full
}

// A survey relies on this, to find the full glue just once for a whole atlas.
test "the full glue of each shape is where the turns take that of the start" (seed: u32) {
  design = made_up.larger_design(seed, 10, 40)
  (puzzle, tables) = (design.puzzle, turn_table.tables_for(design.puzzle))
  (tree, full) = (program.tree_of(design), full_glue_of(design))
  for shape in 0..tree.shape_count() {
    var carried = full_glue_of(Design { puzzle, bonds: tree.bonds_of(tables, design.bonds, shape) })
    for turn in tree.route_back(tables, shape) {
      carried = tables[turn].moved(carried) else panic("the full glue jams a permitted turn")
    }

    expect carried == full
  }
}

test "it fills in a block, joins what's effectively glued, and makes a dead design one block" {
  (glue, expected) = each(
    ("", "(no glue)"),
    ("a+b", "a+b"),
    ("a+b b+e d+e", "a+b+d+e c+f"),
    ("a+b e+f", "a+b+c+d+e+f"),
  )

  design = description.parse("{samples.squares}glue {glue}")
  expect notation.glue_text(design.puzzle, full_glue_of(design)) == expected
}
