// Words what the atlas of one design shows.
import unicode
import ./atlas { Atlas }
import ./plain_bottlenecks
import ./description { Design }
import ./effective_glue
import ./graph { Shape }
import ./mask { Mask }
import ./notation
import ./puzzle { Puzzle }
import ./routes
import ./tree { Tree }
import ./turn_table { TurnTable }

pub data NoRoute { reason: Text }

// Returns the design's bonds after these turns, or says which bond jams one of them.
pub fn scramble(design: Design, route: [Size]) -> Mask {
  (puzzle, tables) = (design.puzzle, turn_table.tables_for(design.puzzle))
  var bonds = design.bonds
  for step, number in route {
    bonds = tables[number].moved(bonds) else {
      turn = puzzle.turns[number]
      cut = puzzle.mask_of(mask.seams(bonds).filter(seam => turn.cuts(puzzle.seams[seam])))
      glue = notation.glue_text(puzzle, cut)
      fail NoRoute { reason: "turn {step + 1}, {turn.name}, is jammed by the glue at {glue}" }
    }
  }

  bonds
}

// A design that has been explored.
pub type Report { puzzle: Puzzle, tables: List<TurnTable>, atlas: Atlas, distances: List<u32> }

pub fn Report.new(design: Design, limit: atlas.ShapeLimit) -> Report {
  tables = turn_table.tables_for(design.puzzle)
  var explored = Atlas.new(design.puzzle)
  explored.explore(tables, design.bonds, limit)
  distances = routes.distances(explored.graph)
  Report { puzzle: design.puzzle, tables, atlas: explored, distances }
}

// `top` is the most shapes to show in each section.
pub fn Report.summary(self, top: Int) -> Text {
  start = @atlas.shapes.mask(graph.home)
  bonds = mask.seams(start).size.with_noun("bond")
  heading = "Start: {@shape_text(graph.home)}\n{bonds} on {@puzzle.seams.size.with_noun("seam")}"
  if atlas.is_dead(@tables, start) { return "{heading}\n\nDead design: no turn is possible.\n" }

  [
    "{heading}, {@atlas.shapes.size.with_noun("shape")}\n",
    @turns_section(),
    @glue_section(),
    @farthest_section(top),
    @bottleneck_section(top),
  ].join("\n")
}

fn Report.turns_section(self) -> Text {
  var rows: List<List<Text>> = [["Turn", "At the start", "Possible in"]]
  for number, table in @tables {
    if table.reverse < number { continue }  // A turn is possible exactly when its reverse is.
    count = @atlas.count_permitting(table)
    rows.push([
      @puzzle.turns[number].name,
      if table.permits(@atlas.shapes.mask(graph.home)) { "free" } else { "jammed" },
      if count == 0 { "no shape" } else { count.with_noun("shape") },
    ])
  }

  unicode.format_table(rows, [:left, :left, :right])
}

// Lists the blocks that act as one piece, other than those that the glue makes by itself.
fn Report.glue_section(self) -> Text {
  glued = notation.blocks(@puzzle, mask.seams(@atlas.shapes.mask(graph.home)))
  start = @atlas.shapes.mask(graph.home)
  together =
    effective_glue.find(@puzzle, @tables, Tree.of(@tables, start, atlas.most_shapes), start)
  more = notation.blocks(@puzzle, mask.seams(together)).filter(block => not glued.has(block))
  if more.is_empty() { return "Effectively glued: nothing more\n" }
  "Effectively glued: {more.map(block => notation.block_text(@puzzle, block)).join(" ")}\n"
}

fn Report.farthest_section(self, top: Int) -> Text {
  greatest = routes.greatest(@distances)
  if greatest == 0 { return "Farthest: no turn changes the shape\n" }

  var farthest = List<Shape>()
  for shape, distance in @distances {
    if distance == greatest { farthest.push(shape) }
  }

  var text =
    "Farthest: {farthest.size.with_noun("shape")}, {greatest.with_noun("turn")} from home\n"
  for shape in farthest.first_items(top) {
    text.add("  {@shape_text(shape)}\n    home by {@route_text(shape)}\n")
  }

  text
}

fn Report.bottleneck_section(self, top: Int) -> Text {
  var found = plain_bottlenecks.find(@atlas.graph)
  if found.is_empty() { return "Bottlenecks: none\n" }

  found.sort_by(neck => (-neck.cut_off, @distances[neck.shape], neck.shape))
  var text = "Bottlenecks: {found.size.with_noun("shape")}\n"
  for neck in found.first_items(top) {
    way = if neck.shape == graph.home { "it's home" } else { "home by {@route_text(neck.shape)}" }
    text.add("  {@shape_text(neck.shape)}\n    cuts off {neck.cut_off.with_noun("shape")}; {way}\n")
  }

  text
}

pub fn Report.way_home(self, bonds: [u64]) -> Text {
  glue = notation.glue_text(@puzzle, bonds)
  shape = @atlas.shapes.find(bonds) else fail NoRoute { reason: "no turns lead home from {glue}" }
  if shape == graph.home { return "Shape: {glue}\nAlready home\n" }
  "Shape: {glue}\n{Int(@distances[shape]).with_noun("turn")} home: {@route_text(shape)}\n"
}

// Writes a line for each shape, with the shape that each possible turn leads to.
pub fn Report.list<E>(self, write: fn([u8]) fails E) {
  write("shape\tdistance\tglue\tturns\n")
  for shape, distance in @distances {
    var turns = List<Text>()
    for turn, next in @atlas.graph.links_from(shape) {
      if @tables[turn].permits(@atlas.shapes.mask(shape)) {
        turns.push("{@puzzle.turns[turn].name}:{next}")
      }
    }

    write("{shape}\t{distance}\t{@shape_text(shape)}\t{turns.join(" ")}\n")
  }
}

fn Report.route_text(self, shape: Shape) -> Text {
  notation.route_text(@puzzle, routes.route_home(@atlas.graph, @distances, shape))
}

fn Report.shape_text(self, shape: Shape) -> Text {
  notation.glue_text(@puzzle, @atlas.shapes.mask(shape))
}
