// Shows that no turns lead from one shape to another, without searching either's atlas.
//
// A block that's alone on the puzzle has few *poses*, which are the shapes that it can reach. A
// permitted turn takes each pose that's within a shape to one that's within the next, so their
// number never changes. Two shapes that aren't made of the same kinds of blocks differ in it.
import ./atlas { Atlas }
import ./mask { Mask }
import ./notation
import ./puzzle { Puzzle }
import ./reach
import ./shape_limit { TooManyShapes }
import ./shape_set { ShapeSet }
import ./turn_table { TurnTable, are_reversible }

// A block of a cube has up to 24 poses, and one of a Megaminx 60. One that has more than this is
// passed over, which changes no answer.
const most_poses = 10_000

// Whether two shapes are seen to be made of different kinds of blocks.
pub fn differs(puzzle: Puzzle, tables: [TurnTable], from: [u64], to: [u64]) -> Bool {
  require from.size == puzzle.width(), to.size == from.size
  proved require are_reversible(tables, from.size)
  claim if result {
    every route: List<Size> { not reach.leads(tables, from, route, to) }
  }

  (before, after) = (blocks_of(puzzle, from), blocks_of(puzzle, to))
  var poses = Atlas.new(puzzle)
  for block in before + after {
    if before.has(block) and after.has(block) { continue }
    poses.explore(tables, puzzle.mask_of(block), :given(most_poses)) catch TooManyShapes(_) {
      continue
    }

    prove every route: List<Size> {
      if reach.leads(tables, from, route, to) {
        held(poses.shapes.all, from).size == held(poses.shapes.all, to).size
      }
    } by {
      route_keeps_poses(tables, poses.shapes.all, from, route)
    }

    if count_held(poses.shapes, from) != count_held(poses.shapes, to) { return true }
  }

  false
}

// Returns the bonded seams of each block.
fn blocks_of(puzzle: Puzzle, bonds: [u64]) -> List<List<Size>> {
  seams = mask.seams(bonds)
  notation.blocks(puzzle, seams)
    .map(block => seams.filter(seam => block.has(puzzle.seams[seam].low)))
}

fn count_held(poses: ShapeSet, bonds: [u64]) -> Size {
  require poses.width == bonds.size, poses.oldest == 0
  claim result == held(poses.all, bonds).size

  var count: Size = 0
  for number in 0..poses.size {
    if mask.includes(bonds, poses.mask(number)) { count += 1 }
  }

  count
}

// The poses that are within a shape.
spec fn held(poses: [List<u64>], bonds: [u64]) -> [List<u64>] {
  poses.filter(pose => mask.is_part_of(pose, bonds))
}

// They're all different, and no permitted turn leads out of them.
spec fn are_poses(tables: [TurnTable], poses: [List<u64>], width: Int) -> Bool {
  reach.are_different(poses) and every pose in poses {
    pose.size == width and every table in tables {
      not table.allows(pose) or any other in poses { other == table.after(pose) }
    }
  }
}

proof fn route_keeps_poses(tables: [TurnTable], poses: [List<u64>], from: [u64], route: [Size]) {
  require are_reversible(tables, from.size), are_poses(tables, poses, from.size)
  require reach.is_permitted(tables, from, route)
  claim held(poses, reach.end_of(tables, from, route)).size == held(poses, from).size
  decreases route.size

  if route.first() is some(turn) {
    // The turn loses no pose, and nor does its reverse, so it gains none either.
    next = tables[turn].after(from)
    reach.link_leads_back(tables, from, turn, next)
    turn_loses_no_pose(tables, poses, turn, from)
    turn_loses_no_pose(tables, poses, tables[turn].reverse, next)
    route_keeps_poses(tables, poses, next, route[1..])
  }
}

proof fn turn_loses_no_pose(tables: [TurnTable], poses: [List<u64>], turn: Int, bonds: [u64]) {
  require are_reversible(tables, bonds.size), are_poses(tables, poses, bonds.size)
  require 0 <= turn < tables.size, tables[turn].allows(bonds)
  claim held(poses, bonds).size <= held(poses, tables[turn].after(bonds)).size

  (table, back) = (tables[turn], tables[tables[turn].reverse])
  (before, after) = (held(poses, bonds), held(poses, table.after(bonds)))
  prove every pose in before {
    back.after(table.after(pose)) == pose and after.has(table.after(pose))
  } by {
    turn_table.part_goes_along(tables, turn, bonds, pose)
    turn_table.reverse_undoes_turn(tables, turn, pose)
  }

  pigeonhole(before, pose => table.after(pose), after)
}
