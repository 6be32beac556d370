// Answers `map`, with a summary of one design's atlas.
import parallel
import unicode
import ./bottlenecks { Bottleneck }
import ./description { Design }
import ./effective_glue
import ./explorer
import ./mask { Mask }
import ./notation
import ./numbering { Numbering }
import ./puzzle { Puzzle }
import ./shape_limit { ShapeLimit }
import ./spin
import ./tree { Tree }
import ./turn_table { TurnTable }

// A shape of the tree that may be shown. Its number in `list` breaks ties.
type Example { shape: Size, bonds: Mask, number: Size }

type Findings { tree: Tree, together: Mask, bottlenecks: List<Bottleneck> }

type Summary {
  puzzle: read Puzzle,
  start: [u64],
  tables: [TurnTable],
  tree: read Tree,
  numbering: read Numbering,
  top: Int,
}
  claim @tree.is_whole(@tables, @start) and @numbering.is_for(@tables)

// `top` is the most shapes to show in each section.
pub fn answer(design: Design, limit: ShapeLimit, top: Int) -> Text {
  (puzzle, start, tables) = (design.puzzle, design.bonds, turn_table.tables_for(design.puzzle))
  bonds = mask.seams(start).size.with_noun("bond")
  heading =
    "Start: {notation.glue_text(puzzle, start)}\n{bonds} on {puzzle.seams.size.with_noun("seam")}"
  if turn_table.is_dead(tables, start) { return "{heading}\n\nDead design: no turn is possible.\n" }

  spins = spin.spins_for(puzzle)
  period = spin.longest_period(spins)
  proof if period is some(repeats) { spin.longest_is_period(puzzle, tables, spins, repeats) }
  (findings, numbering) = parallel.both_complete(
    () => study(design, tables, limit),
    () => Numbering.new(tables, start, limit, period),
  )

  summary = Summary { puzzle, start, tables, tree: findings.tree, numbering, top }
  [
    "{heading}, {findings.tree.shape_count().with_noun("shape")}\n",
    summary.turns_section(),
    summary.glue_section(findings.together),
    summary.farthest_section(),
    summary.bottleneck_section(findings.bottlenecks),
  ].join("\n")
}

fn study(design: Design, tables: [TurnTable], limit: ShapeLimit) -> Findings {
  proved require turn_table.are_reversible(tables, design.bonds.size)
  claim if succeeds { result.tree.is_whole(tables, design.bonds) }

  tree = explorer.whole_tree(tables, design.bonds, limit)
  (found, together) = parallel.both_complete(
    () => bottlenecks.find(tree),
    () => effective_glue.find(design.puzzle, tables, tree, design.bonds),
  )

  Findings { tree, together, bottlenecks: found }
}

fn Summary.turns_section(self) -> Text {
  var rows: List<List<Text>> = [["Turn", "At the start", "Possible in"]]
  for number, table in @tables {
    if table.reverse < number { continue }  // A turn is possible exactly when its reverse is.
    count = @tree.permitting_counts[number]
    rows.push([
      @puzzle.turns[number].name,
      if table.permits(@start) { "free" } else { "jammed" },
      if count == 0 { "no shape" } else { count.with_noun("shape") },
    ])
  }

  unicode.format_table(rows, [:left, :left, :right])
}

// Lists the blocks that act as one piece, other than those that the glue makes by itself.
fn Summary.glue_section(self, together: [u64]) -> Text {
  glued = notation.blocks(@puzzle, mask.seams(@start))
  more = notation.blocks(@puzzle, mask.seams(together)).filter(block => not glued.has(block))
  if more.is_empty() { return "Effectively glued: nothing more\n" }
  "Effectively glued: {more.map(block => notation.block_text(@puzzle, block)).join(" ")}\n"
}

fn Summary.farthest_section(self) -> Text {
  greatest = @tree.levels.size - 1
  if greatest == 0 { return "Farthest: no turn changes the shape\n" }

  last = @tree.levels[greatest]
  var text = "Farthest: {last.size.with_noun("shape")}, {greatest.with_noun("turn")} from home\n"
  var farthest = @examples(List<Size>.filled_by(last.size, i => last.first + i))
  farthest.sort_by_int(shown => shown.number)
  for shown in farthest.first_items(@top) {
    text.add("  {notation.glue_text(@puzzle, shown.bonds)}\n")
    text.add("    home by {@route_text(shown.shape)}\n")
  }

  text
}

fn Summary.bottleneck_section(self, found: [Bottleneck]) -> Text {
  if found.is_empty() { return "Bottlenecks: none\n" }

  var text = "Bottlenecks: {found.size.with_noun("shape")}\n"
  for (neck, shown) in @worst(found) {
    way = if shown.shape == 0 { "it's home" } else { "home by {@route_text(shown.shape)}" }
    text.add("  {notation.glue_text(@puzzle, shown.bonds)}\n")
    text.add("    cuts off {neck.cut_off.with_noun("shape")}; {way}\n")
  }

  text
}

// Returns the top few bottlenecks: those that cut off the most, and then the nearest to home.
fn Summary.worst(self, take necks: List<Bottleneck>) -> List<(Bottleneck, Example)> {
  necks.sort_by_int(neck => neck.shape)
  necks.sort_by_int(neck => -neck.cut_off)

  // Only those that might be shown are worth looking up.
  last_rank = @rank(necks[min(@top, necks.size) - 1])
  necks.truncate(necks.partition_point(neck => @rank(neck) <= last_rank))
  examples = @examples(necks.map(neck => neck.shape))

  var worst = List.filled_by(necks.size, i => (necks[i], examples[i]))
  worst.sort_by(((neck, shown)) => (@rank(neck), shown.number))
  worst.truncate(@top)
  worst
}

fn Summary.rank(self, neck: Bottleneck) -> (Int, Int) {
  (-neck.cut_off, @tree.distance(neck.shape))
}

fn Summary.examples(self, shapes: [Size]) -> List<Example> {
  masks = parallel.map(shapes, shape => @tree.bonds_of(@tables, @start, shape))
  numbers = @numbering.numbers_of(@tables, masks)
  List.filled_by(shapes.size, i => Example {
    shape: shapes[i],
    bonds: masks[i],
    number: numbers[i],
  })
}

fn Summary.route_text(self, shape: Size) -> Text {
  notation.route_text(@puzzle, @tree.route_back(@tables, shape))
}
