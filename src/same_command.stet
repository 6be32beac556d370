// Answers `same`, with the full glue of both designs and whether they're one puzzle.
import ./description { Design }
import ./full_glue
import ./notation
import ./sameness
import ./shape_limit { ShapeLimit }
import ./symmetry
import ./turn_table

pub fn answer(design: Design, other: [u64], limit: ShapeLimit) -> Text {
  require other.size == design.bonds.size

  (puzzle, tables) = (design.puzzle, turn_table.tables_for(design.puzzle))
  symmetries = symmetry.find(puzzle)
  first = full_glue.of(puzzle, tables, design.bonds, limit)
  second = full_glue.of(puzzle, tables, other, limit)
  verdict = match sameness.route(tables, symmetries, first, second) {
    none => "Different puzzles"
    some(route) if route.is_empty() => "Same puzzle, with no turns"
    some(route) =>
      "Same puzzle, after {route.size.with_noun("turn")}: {notation.route_text(puzzle, route)}"
  }

  heading = "Design: {notation.glue_text(puzzle, first)}"
  "{heading}\nOther: {notation.glue_text(puzzle, second)}\n{verdict}\n"
}
