// Tells whether two designs are the same puzzle, from their full glue.
import ./explorer { Explorer }
import ./mask { Mask }
import ./reach { is_within, leads }
import ./search { Search }
import ./shape_set { ShapeSet }
import ./symmetry { Symmetry }
import ./turn_table { TurnTable, are_reversible }

// Returns the fewest turns that take one shape to any image of the other, or none if no turns do.
// Where there's a choice, it takes the turn that was described first.
pub fn route(
  tables: [TurnTable],
  symmetries: [Symmetry],
  from: [u64],
  other: [u64],
) -> List<Size>? {
  require other.size == from.size
  proved require are_reversible(tables, from.size)
  claim if succeeds {
    is_way_to_nearest(tables, from, result, symmetries.map(symmetry => image(symmetry, other)))
  }

  route_to_nearest(tables, from, symmetries.map(symmetry => image(symmetry, other)))
}

pub fn image(symmetry: Symmetry, bonds: [u64]) -> Mask {
  claim result.size == bonds.size and every target in 0..64 * bonds.size {
    mask.holds(result, target)
      == any seam in 0..symmetry.size { mask.holds(bonds, seam) and symmetry[seam] == target }
  }

  var moved = mask.empty(bonds.size)
  for seam, target in symmetry {
    if mask.has(bonds, seam) { mask.add(edit moved, target) }
  }

  moved
}

fn route_to_nearest(tables: [TurnTable], from: [u64], ends: [Mask]) -> List<Size>? {
  require every end in ends { end.size == from.size }
  proved require are_reversible(tables, from.size)
  claim if succeeds { is_way_to_nearest(tables, from, result, ends) }

  var wanted = ShapeSet.new(from.size)
  for i, end in ends {
    invariant every shape in wanted.all {
      any j in 0..i { ends[j] == shape }
    }

    invariant every j in 0..i { wanted.remembers(ends[j]) }

    _ = wanted.add(end)
  }

  var explorer = Explorer.at(tables, from, :links)
  loop {
    invariant explorer.is_from(tables, from, :links)
    invariant every end in ends { not is_within(tables, from, end, explorer.wave.distance - 1) }

    reached = explorer.wave.shapes.shared_with(wanted)
    if not reached.is_empty() {
      (turns, last) = explorer.tree.route_out(tables, reached.keys())
      if not reached.has(last) { panic("the route stops at one of the ends") }
      return turns
    }

    prove every end in ends { not is_within(tables, from, end, explorer.wave.distance) } by {
      level_misses(tables, explorer.wave.search, end)
    }

    if not explorer.advance(tables, :unlimited) {
      prove every end in ends { is_out_of_reach(tables, from, end) } by {
        explorer.wave.search.rules_out_routes(tables, end, explorer.wave.distance)
      }

      return none
    }
  }
}

// The turns are permitted and lead to one of the ends, and no fewer lead to any of them. If there
// are none, no end can be reached.
pub spec fn is_way_to_nearest(
  tables: [TurnTable],
  from: [u64],
  way: List<Size>?,
  ends: [List<u64>],
) -> Bool {
  some(turns) = way else return every end in ends { is_out_of_reach(tables, from, end) }
  (any end in ends { leads(tables, from, turns, end) })
    and every end in ends { takes_at_least(tables, from, end, turns.size) }
}

spec fn is_out_of_reach(tables: [TurnTable], from: [u64], to: [u64]) -> Bool {
  every turns: List<Size> { not leads(tables, from, turns, to) }
}

spec fn takes_at_least(tables: [TurnTable], from: [u64], to: [u64], count: Int) -> Bool {
  every turns: List<Size> { not leads(tables, from, turns, to) or turns.size >= count }
}

// A shape that's no nearer than a level, and isn't in it, is further away.
proof fn level_misses(tables: [TurnTable], found: Search, shape: [u64]) {
  require found.is_sound(tables), shape.size == found.start().size
  require not is_within(tables, found.start(), shape, found.distance - 1)
  require every n in found.first..found.end { found.shapes[n] != shape }
  claim not is_within(tables, found.start(), shape, found.distance)

  if is_within(tables, found.start(), shape, found.distance) {
    reach.within_both_ways(tables, found.start(), shape, found.distance)
    found.level_has(tables, shape)
  }
}
