// Answers `home`, with a shortest route or the reason that there's none.
import ./description { Design }
import ./mask
import ./notation
import ./shape_limit { ShapeLimit }
import ./turn_table
import ./way_home

pub data NoRoute { reason: Text }

// The route doesn't need the whole atlas, so the limit is on the search for it.
pub fn answer(design: Design, bonds: [u64], limit: ShapeLimit) -> Text {
  require bonds.size == design.bonds.size

  (puzzle, tables) = (design.puzzle, turn_table.tables_for(design.puzzle))
  glue = notation.glue_text(puzzle, bonds)
  route = way_home.find(puzzle, tables, design.bonds, bonds, limit)
    else fail NoRoute { reason: "no turns lead home from {glue}{bond_counts(design, bonds)}" }
  if route.is_empty() { return "Shape: {glue}\nAlready home\n" }
  "Shape: {glue}\n{route.size.with_noun("turn")} home: {notation.route_text(puzzle, route)}\n"
}

// A bond that's inside a block can't be seen, so a refusal says if the numbers differ.
fn bond_counts(design: Design, bonds: [u64]) -> Text {
  (given, designed) = (mask.bond_count(bonds), mask.bond_count(design.bonds))
  if given == designed { return "" }
  ": it has {given.with_noun("bond")}, and the design has {designed.with_commas()}"
}
