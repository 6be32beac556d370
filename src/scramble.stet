// Makes the turns that a user gives, from a design's starting shape.
import ./description { Design }
import ./mask { Mask }
import ./notation
import ./reach
import ./turn_table

pub data Jam { reason: Text }

// Returns the design's bonds after these turns, or says which bond jams one of them.
pub fn bonds_after(design: Design, route: [Size]) -> Mask {
  spec all_tables = turn_table.tables_for(design.puzzle)
  claim succeeds == reach.is_permitted(all_tables, design.bonds, route)
  claim if succeeds { result == reach.end_of(all_tables, design.bonds, route) }

  (puzzle, tables) = (design.puzzle, turn_table.tables_for(design.puzzle))
  var bonds = design.bonds
  for step, number in route {
    invariant reach.is_permitted(tables, bonds, route[step..])
      == reach.is_permitted(tables, design.bonds, route)
    invariant reach.end_of(tables, bonds, route[step..])
      == reach.end_of(tables, design.bonds, route)

    bonds = tables[number].moved(bonds) else {
      turn = puzzle.turns[number]
      cut = puzzle.mask_of(mask.seams(bonds).filter(seam => turn.cuts(puzzle.seams[seam])))
      glue = notation.glue_text(puzzle, cut)
      fail Jam { reason: "turn {step + 1}, {turn.name}, is jammed by the glue at {glue}" }
    }
  }

  bonds
}
