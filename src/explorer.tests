import ./made_up
import ./model
import ./program

test "an explorer keeps what it's asked to, and nothing of the design before" (seed: u32) {
  design = made_up.any_design(seed)
  (puzzle, tables) = (design.puzzle, turn_table.tables_for(design.puzzle))
  keeps = each(Keeps.all)
  var used = Explorer.at(tables, puzzle.mask_of([0]), each(Keeps.all))
  while used.advance(tables, :unlimited) {}
  used.restart(tables, design.bonds, keeps)
  var fresh = Explorer.at(tables, design.bonds, keeps)
  while used.advance(tables, :unlimited) | fresh.advance(tables, :unlimited) {}

  count = model.distances(puzzle, program.pattern_of(puzzle, design.bonds)).size
  expect used.wave.shapes.size == count
  expect used.tree.shape_count() == if keeps is :nothing { 1 } else { count }
  expect used.tree.runs == fresh.tree.runs
  expect used.tree.permitting_counts == fresh.tree.permitting_counts
}
