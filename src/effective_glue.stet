// Finds the neighbors that no sequence of permitted turns can separate, whether or not they're
// glued.
//
// It isn't enough to look at each shape once, since a route can come back to a shape with other
// pieces at a seam. So this follows each pair of neighbors through the atlas, and visits every
// combination of a shape and the seam that the pair is at.
import bitset { BitSet }
import ./atlas { Atlas }
import ./graph { Shape, home }
import ./mask { Mask }
import ./puzzle { Puzzle }
import ./turn_table { TurnTable }

type Position { shape: Shape, seam: Size }

// Returns the seams of the starting shape whose two pieces always stay together.
pub fn find(puzzle: Puzzle, tables: [TurnTable], atlas: Atlas) -> Mask {
  carried = puzzle.turns.map(turn => {
    List.filled_by(puzzle.seams.size, seam => puzzle.seam_after(seam, turn))
  })

  var together = atlas.shapes.mask(home).list()
  for seam in 0..puzzle.seams.size {
    if mask.has(together, seam) { continue }
    if seams_at_home(seam, carried, tables, atlas) is some(seams) {
      for other in seams { mask.add(edit together, other) }
    }
  }

  together
}

// Follows the pair that starts at a seam, and returns none as soon as a turn separates it.
// Otherwise it returns each seam that the pair can be at in the starting shape. The pairs that
// start at those have the same future, so they stay together too.
fn seams_at_home(
  start: Size,
  carried: [List<Size?>],
  tables: [TurnTable],
  atlas: Atlas,
) -> List<Size>? {
  var seen = BitSet.of([start]), waiting = Deque<Position>(), at_home = List<Size>()
  waiting.push_back(Position { shape: home, seam: start })
  while waiting.pop_front() is some(here) {
    if here.shape == home { at_home.push(here.seam) }
    for turn, next in atlas.graph.links_from(here.shape) {
      if not tables[turn].permits(atlas.shapes.mask(here.shape)) { continue }
      seam = try carried[turn][here.seam]
      if seen.add(Int(next) * carried[turn].size + seam) {
        waiting.push_back(Position { shape: next, seam })
      }
    }
  }

  at_home
}
