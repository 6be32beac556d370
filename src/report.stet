// Words what the atlas of one design shows.
import unicode
import ./atlas { Atlas }
import ./description { Design }
import ./graph { Shape }
import ./mask
import ./notation
import ./puzzle { Puzzle }
import ./routes
import ./turn_table { TurnTable }

// A design that has been explored.
pub type Report { puzzle: Puzzle, tables: List<TurnTable>, atlas: Atlas, distances: List<u32> }

pub fn Report.new(design: Design, limit: atlas.ShapeLimit) -> Report {
  tables = turn_table.tables_for(design.puzzle)
  var explored = Atlas.new(design.puzzle)
  explored.explore(tables, design.bonds, limit)
  distances = routes.distances(explored.graph)
  Report { puzzle: design.puzzle, tables, atlas: explored, distances }
}

// `top` is the most shapes to show in each section.
pub fn Report.summary(self, top: Size) -> Text {
  start = @atlas.shapes.mask(graph.home)
  bonds = mask.seams(start).size.with_noun("bond")
  heading = "Start: {@shape_text(graph.home)}\n{bonds} on {@puzzle.seams.size.with_noun("seam")}"
  if atlas.is_dead(@tables, start) { return "{heading}\n\nDead design: no turn is possible.\n" }

  [
    "{heading}, {@atlas.shapes.size.with_noun("shape")}\n",
    @turns_section(),
    @farthest_section(top),
  ].join("\n")
}

fn Report.turns_section(self) -> Text {
  var rows: List<List<Text>> = [["Turn", "At the start", "Possible in"]]
  for number, table in @tables {
    if table.reverse < number { continue }  // A turn is possible exactly when its reverse is.
    count = @atlas.count_permitting(table)
    rows.push([
      @puzzle.turns[number].name,
      if table.permits(@atlas.shapes.mask(graph.home)) { "free" } else { "jammed" },
      if count == 0 { "no shape" } else { count.with_noun("shape") },
    ])
  }

  unicode.format_table(rows, [:left, :left, :right])
}

fn Report.farthest_section(self, top: Size) -> Text {
  greatest = routes.greatest(@distances)
  if greatest == 0 { return "Farthest: no turn changes the shape\n" }

  var farthest = List<Shape>()
  for shape, distance in @distances {
    if distance == greatest { farthest.push(shape) }
  }

  var text =
    "Farthest: {farthest.size.with_noun("shape")}, {greatest.with_noun("turn")} from home\n"
  for shape in farthest.first_items(top) {
    text.add("  {@shape_text(shape)}\n    home by {@route_text(shape)}\n")
  }

  text
}

fn Report.route_text(self, shape: Shape) -> Text {
  notation.route_text(@puzzle, routes.route_home(@atlas.graph, @distances, shape))
}

fn Report.shape_text(self, shape: Shape) -> Text {
  notation.glue_text(@puzzle, @atlas.shapes.mask(shape))
}
