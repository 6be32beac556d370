// Answers `list`, with a line for each shape of a design's atlas.
import ./atlas { Atlas }
import ./atlas_distances
import ./notation
import ./puzzle { Puzzle }
import ./turn_table

// Each line ends with the shape that each possible turn leads to.
pub fn write_answer<E>(puzzle: Puzzle, explored: Atlas, write: fn([u8]) fails E) {
  tables = turn_table.tables_for(puzzle)
  write("shape\tdistance\tglue\tturns\n")
  for shape, distance in atlas_distances.of(explored.graph) {
    bonds = explored.shapes.mask(shape)
    var turns = List<Text>()
    for turn, next in explored.graph.links_from(shape) {
      if tables[turn].permits(bonds) { turns.push("{puzzle.turns[turn].name}:{next}") }
    }

    write("{shape}\t{distance}\t{notation.glue_text(puzzle, bonds)}\t{turns.join(" ")}\n")
  }
}
