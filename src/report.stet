// Words what the atlas of one design shows.
import ./atlas { Atlas }
import ./description { Design }
import ./graph { Shape }
import ./mask { Mask }
import ./notation
import ./puzzle { Puzzle }
import ./routes
import ./turn_table { TurnTable }

pub data NoRoute { reason: Text }

// Returns the design's bonds after these turns, or says which bond jams one of them.
pub fn scramble(design: Design, route: [Size]) -> Mask {
  (puzzle, tables) = (design.puzzle, turn_table.tables_for(design.puzzle))
  var bonds = design.bonds
  for step, number in route {
    bonds = tables[number].moved(bonds) else {
      turn = puzzle.turns[number]
      cut = puzzle.mask_of(mask.seams(bonds).filter(seam => turn.cuts(puzzle.seams[seam])))
      glue = notation.glue_text(puzzle, cut)
      fail NoRoute { reason: "turn {step + 1}, {turn.name}, is jammed by the glue at {glue}" }
    }
  }

  bonds
}

// A design that has been explored.
pub type Report { puzzle: Puzzle, tables: List<TurnTable>, atlas: Atlas, distances: List<u32> }

pub fn Report.new(design: Design, limit: atlas.ShapeLimit) -> Report {
  tables = turn_table.tables_for(design.puzzle)
  var explored = Atlas.new(design.puzzle)
  explored.explore(tables, design.bonds, limit)
  distances = routes.distances(explored.graph)
  Report { puzzle: design.puzzle, tables, atlas: explored, distances }
}

pub fn Report.way_home(self, bonds: [u64]) -> Text {
  glue = notation.glue_text(@puzzle, bonds)
  shape = @atlas.shapes.find(bonds) else fail NoRoute { reason: "no turns lead home from {glue}" }
  if shape == graph.home { return "Shape: {glue}\nAlready home\n" }
  "Shape: {glue}\n{Int(@distances[shape]).with_noun("turn")} home: {@route_text(shape)}\n"
}

// Writes a line for each shape, with the shape that each possible turn leads to.
pub fn Report.list<E>(self, write: fn([u8]) fails E) {
  write("shape\tdistance\tglue\tturns\n")
  for shape, distance in @distances {
    var turns = List<Text>()
    for turn, next in @atlas.graph.links_from(shape) {
      if @tables[turn].permits(@atlas.shapes.mask(shape)) {
        turns.push("{@puzzle.turns[turn].name}:{next}")
      }
    }

    write("{shape}\t{distance}\t{@shape_text(shape)}\t{turns.join(" ")}\n")
  }
}

fn Report.route_text(self, shape: Shape) -> Text {
  notation.route_text(@puzzle, routes.route_home(@atlas.graph, @distances, shape))
}

fn Report.shape_text(self, shape: Shape) -> Text {
  notation.glue_text(@puzzle, @atlas.shapes.mask(shape))
}
