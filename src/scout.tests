import random
import ./crowd
import ./description { Design }
import ./explorer
import ./made_up
import ./program
import ./samples
import ./shape_limit { ShapeCount }

// Returns whether the design is over the limit, and what the crowd had counted by then.
fn scouted(design: Design, limit: ShapeCount) -> (Bool, Size) {
  (tables, spins) = (turn_table.tables_for(design.puzzle), spin.spins_for(design.puzzle))
  var scout = Scout.new(design.puzzle.width(), tables.size)

  // The first run must leave nothing behind.
  scout.explore(
    tables,
    spins,
    design.bonds,
    :given(limit / 2),
    :nothing,
    _ => {},
  ) catch TooManyShapes(_) {}
  scout.explore(
    tables,
    spins,
    design.bonds,
    :given(limit),
    :nothing,
    _ => {},
  ) catch TooManyShapes(_) {
    return (true, scout.lookout.crowd.total)
  }

  (false, scout.lookout.crowd.total)
}

// A crowd only sets out from a level that has a shape for each walker.
fn has_room_for_a_crowd(design: Design, most: ShapeCount) -> Bool {
  tables = turn_table.tables_for(design.puzzle)
  found = explorer.whole_tree(tables, design.bonds, :given(most)) catch TooManyShapes(_) {
    return false
  }

  found.levels.any(level => level.size >= crowd.walker_count)
}

fn expect_exact_limit(design: Design) {
  size = program.tree_of(design).shape_count()
  (is_over, counted) = scouted(design, size)
  expect not is_over and 0 < counted <= size
  expect scouted(design, size - 1).0
}

test "a design of just the limit's size is within it, on larger puzzles" (seed: u32) {
  var rng = random.new(seed)
  loop {
    design = made_up.larger_design(u32(rng.below(1 << 32)), 1500, 10_000)
    if has_room_for_a_crowd(design, 10_000) { return expect_exact_limit(design) }
  }
}

test "a design of just the limit's size is within it, on the supplied puzzles" (seed: u32) {
  set_time_limit(120s)
  (text, bond_count) = each((samples.cube3(), 5), (samples.cube4(), 14), (samples.megaminx(), 22))
  puzzle = description.parse(text).puzzle
  var rng = random.new(seed)
  loop {
    design = Design { puzzle, bonds: made_up.glue(puzzle, bond_count, edit rng) }
    if has_room_for_a_crowd(design, 20_000) { return expect_exact_limit(design) }
  }
}
