// Tells whether two designs are the same puzzle, from their full glue.
import ./atlas { most_shapes }
import ./mask { Mask }
import ./reach
import ./shape_set { ShapeSet }
import ./symmetry { Symmetry }
import ./tree { Tree }
import ./turn_table { TurnTable, are_reversible }
import ./wavefront { Wavefront }

// Returns the fewest turns that take one shape to any image of the other, or none if no turns do.
// Where there's a choice, it takes the turn that was described first.
pub fn route(
  tables: [TurnTable],
  symmetries: [Symmetry],
  from: [u64],
  other: [u64],
) -> List<Size>? {
  require other.size == from.size
  proved require are_reversible(tables, from.size)

  var images = ShapeSet.new(from.size)
  for symmetry in symmetries { _ = images.add(image(symmetry, other)) }
  route_to_nearest(tables, from, images)
}

pub fn image(symmetry: Symmetry, bonds: [u64]) -> Mask {
  var moved = mask.empty(bonds.size)
  for seam, target in symmetry {
    if mask.has(bonds, seam) { mask.add(edit moved, target) }
  }

  moved
}

fn route_to_nearest(tables: [TurnTable], from: [u64], ends: ShapeSet) -> List<Size>? {
  require ends.width == from.size, ends.oldest == 0
  proved require are_reversible(tables, from.size)

  var wave = Wavefront.new(from.size, tables.size)
  wave.restart(tables, from)
  var tree = Tree.new(wave)
  loop {
    reached = wave.shapes.shared_with(ends)
    if not reached.is_empty() {
      (turns, end) = tree.route_out(tables, reached.keys())
      if not reached.has(end) { panic("the route stops at one of the ends") }
      return turns
    }

    if not tree.grow(edit wave, tables, most_shapes) { return none }
  }
}
