// The program's side of a comparison: its own atlas and tree, and its shapes as the model's
// patterns.
import ./atlas { Atlas }
import ./description { Design }
import ./explorer
import ./mask
import ./model { Pattern }
import ./notation
import ./puzzle { Puzzle }
import ./tree { Tree }
import ./turn_table

pub fn atlas_of(design: Design) -> Atlas { Atlas.of(design, :unlimited) }

pub fn tree_of(design: Design) -> Tree {
  explorer.whole_tree(turn_table.tables_for(design.puzzle), design.bonds, :unlimited)
}

pub fn pattern_of(puzzle: Puzzle, bonds: [u64]) -> Pattern {
  mask.seams(bonds).map(seam => (puzzle.seams[seam].low, puzzle.seams[seam].high))
}

pub fn patterns_in(puzzle: Puzzle, atlas: Atlas) -> List<Pattern> {
  List.filled_by(atlas.shapes.size, shape => pattern_of(puzzle, atlas.shapes.mask(shape)))
}

// Reads back some glue that was printed.
pub fn printed_pattern(puzzle: Puzzle, glue: Str) -> Pattern {
  var bonds = puzzle.mask_of([])
  notation.add_glue(edit bonds, puzzle, glue) catch mistake { panic("{mistake.message}") }
  pattern_of(puzzle, bonds)
}
