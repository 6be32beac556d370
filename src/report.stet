// Words what `home`, `same` and `list` say about a design.
import ./atlas { Atlas }
import ./description { Design }
import ./full_glue
import ./mask { Mask }
import ./notation
import ./puzzle { Puzzle }
import ./reach
import ./routes
import ./sameness
import ./shape_limit { ShapeLimit }
import ./symmetry
import ./turn_table
import ./way_home

pub data NoRoute { reason: Text }

// Returns the design's bonds after these turns, or says which bond jams one of them.
pub fn scramble(design: Design, route: [Size]) -> Mask {
  spec all_tables = turn_table.tables_for(design.puzzle)
  claim succeeds == reach.is_permitted(all_tables, design.bonds, route)
  claim if succeeds { result == reach.end_of(all_tables, design.bonds, route) }

  (puzzle, tables) = (design.puzzle, turn_table.tables_for(design.puzzle))
  var bonds = design.bonds
  for step, number in route {
    invariant reach.is_permitted(tables, bonds, route[step..])
      == reach.is_permitted(tables, design.bonds, route)
    invariant reach.end_of(tables, bonds, route[step..])
      == reach.end_of(tables, design.bonds, route)

    bonds = tables[number].moved(bonds) else {
      turn = puzzle.turns[number]
      cut = puzzle.mask_of(mask.seams(bonds).filter(seam => turn.cuts(puzzle.seams[seam])))
      glue = notation.glue_text(puzzle, cut)
      fail NoRoute { reason: "turn {step + 1}, {turn.name}, is jammed by the glue at {glue}" }
    }
  }

  bonds
}

// The route doesn't need the whole atlas, so the limit is on the search for it.
pub fn home(design: Design, bonds: [u64], limit: ShapeLimit) -> Text {
  require bonds.size == design.bonds.size

  (puzzle, tables) = (design.puzzle, turn_table.tables_for(design.puzzle))
  glue = notation.glue_text(puzzle, bonds)
  route = way_home.find(puzzle, tables, design.bonds, bonds, limit)
    else fail NoRoute { reason: "no turns lead home from {glue}{bond_counts(design, bonds)}" }
  if route.is_empty() { return "Shape: {glue}\nAlready home\n" }
  "Shape: {glue}\n{route.size.with_noun("turn")} home: {notation.route_text(puzzle, route)}\n"
}

// A bond that's inside a block can't be seen, so a refusal says if the numbers differ.
fn bond_counts(design: Design, bonds: [u64]) -> Text {
  (given, designed) = (mask.bond_count(bonds), mask.bond_count(design.bonds))
  if given == designed { return "" }
  ": it has {given.with_noun("bond")}, and the design has {designed.with_commas()}"
}

pub fn same(design: Design, other: [u64], limit: ShapeLimit) -> Text {
  require other.size == design.bonds.size

  (puzzle, tables) = (design.puzzle, turn_table.tables_for(design.puzzle))
  symmetries = symmetry.find(puzzle)
  first = full_glue.of(puzzle, tables, design.bonds, limit)
  second = full_glue.of(puzzle, tables, other, limit)
  verdict = match sameness.route(tables, symmetries, first, second) {
    none => "Different puzzles"
    some(route) if route.is_empty() => "Same puzzle, with no turns"
    some(route) =>
      "Same puzzle, after {route.size.with_noun("turn")}: {notation.route_text(puzzle, route)}"
  }

  heading = "Design: {notation.glue_text(puzzle, first)}"
  "{heading}\nOther: {notation.glue_text(puzzle, second)}\n{verdict}\n"
}

// Writes a line for each shape, with the shape that each possible turn leads to.
pub fn list<E>(puzzle: Puzzle, explored: Atlas, write: fn([u8]) fails E) {
  tables = turn_table.tables_for(puzzle)
  write("shape\tdistance\tglue\tturns\n")
  for shape, distance in routes.distances(explored.graph) {
    bonds = explored.shapes.mask(shape)
    var turns = List<Text>()
    for turn, next in explored.graph.links_from(shape) {
      if tables[turn].permits(bonds) { turns.push("{puzzle.turns[turn].name}:{next}") }
    }

    write("{shape}\t{distance}\t{notation.glue_text(puzzle, bonds)}\t{turns.join(" ")}\n")
  }
}
