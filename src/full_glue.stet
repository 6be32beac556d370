// A design's *full glue* is its bonds, and one between every two neighbors that no permitted turns
// separate. It's the same for all the ways to glue one puzzle in one position.
import ./effective_glue
import ./explorer
import ./mask { Mask }
import ./puzzle { Puzzle }
import ./reach { is_permitted }
import ./shape_limit { ShapeLimit }
import ./tree { Tree }
import ./turn_table { TurnTable, are_reversible }

// The limit is on the shapes of the design as it's given.
pub fn of(puzzle: Puzzle, tables: [TurnTable], bonds: [u64], limit: ShapeLimit) -> Mask {
  require bonds.size == puzzle.width()
  proved require are_reversible(tables, bonds.size)
  claim if succeeds { permits_the_same(tables, bonds, result) }

  from_tree(puzzle, tables, explorer.whole_tree(tables, bonds, limit), bonds)
}

pub fn from_tree(puzzle: Puzzle, tables: [TurnTable], tree: Tree, bonds: [u64]) -> Mask {
  require bonds.size == puzzle.width()
  proved require tree.is_whole(tables, bonds)
  claim permits_the_same(tables, bonds, result)

  together = effective_glue.find(puzzle, tables, tree, bonds)
  full = mask.union(bonds, together)
  prove every route: List<Size> {
    is_permitted(tables, full, route) == is_permitted(tables, bonds, route)
  } by {
    union_permits_what_both_do(tables, full, bonds, together, route)
  }

  full
}

// The full glue has every bond, and permits exactly the series of turns that those do.
pub spec fn permits_the_same(tables: [TurnTable], bonds: [u64], full: [u64]) -> Bool {
  full.size == bonds.size and mask.is_part_of(bonds, full) and every route: List<Size> {
    is_permitted(tables, full, route) == is_permitted(tables, bonds, route)
  }
}

proof fn union_permits_what_both_do(
  tables: [TurnTable],
  both: [u64],
  a: [u64],
  b: [u64],
  route: [Size],
) {
  require are_reversible(tables, both.size), mask.is_union(both, a, b)
  claim is_permitted(tables, both, route)
    == (is_permitted(tables, a, route) and is_permitted(tables, b, route))
  decreases route.size

  if route.first() is some(turn) and turn < tables.size {
    table = tables[turn]
    turn_table.union_goes_along(tables, turn, both, a, b)
    union_permits_what_both_do(
      tables,
      table.after(both),
      table.after(a),
      table.after(b),
      route[1..],
    )
  }
}
