import ./atlas { Atlas }
import ./atlas_distances
import ./description
import ./graph { Shape }
import ./made_up
import ./model { Pattern }
import ./plain_bottlenecks
import ./plain_route
import ./program
import ./samples

// The plain version reads everything from a whole atlas, in the order of its numbers.
type PlainSummary { puzzle: Puzzle, tables: List<TurnTable>, atlas: Atlas, distances: List<u32> }

fn PlainSummary.turns_section(self) -> Text {
  var rows: List<List<Text>> = [["Turn", "At the start", "Possible in"]]
  for number, table in @tables {
    if table.reverse < number { continue }  // A turn is possible exactly when its reverse is.
    count = @atlas.shapes.masks().chunks(@puzzle.width()).filter(bonds => table.permits(bonds)).size
    rows.push([
      @puzzle.turns[number].name,
      if table.permits(@atlas.shapes.mask(graph.home)) { "free" } else { "jammed" },
      if count == 0 { "no shape" } else { count.with_noun("shape") },
    ])
  }

  unicode.format_table(rows, [:left, :left, :right])
}

fn PlainSummary.farthest_section(self, top: Int) -> Text {
  greatest = Size(@distances.max() else 0)
  if greatest == 0 { return "Farthest: no turn changes the shape\n" }

  var farthest = List<Shape>()
  for shape, distance in @distances {
    if distance == greatest { farthest.push(shape) }
  }

  var text =
    "Farthest: {farthest.size.with_noun("shape")}, {greatest.with_noun("turn")} from home\n"
  for shape in farthest.first_items(top) {
    text.add("  {@shape_text(shape)}\n    home by {@route_text(shape)}\n")
  }

  text
}

fn PlainSummary.bottleneck_section(self, top: Int) -> Text {
  var found = plain_bottlenecks.find(@atlas.graph)
  if found.is_empty() { return "Bottlenecks: none\n" }

  found.sort_by(neck => (-neck.cut_off, @distances[neck.shape], neck.shape))
  var text = "Bottlenecks: {found.size.with_noun("shape")}\n"
  for neck in found.first_items(top) {
    way = if neck.shape == graph.home { "it's home" } else { "home by {@route_text(neck.shape)}" }
    text.add("  {@shape_text(neck.shape)}\n    cuts off {neck.cut_off.with_noun("shape")}; {way}\n")
  }

  text
}

fn PlainSummary.route_text(self, shape: Shape) -> Text {
  model.written(@puzzle, plain_route.find(@atlas.graph, @distances, shape))
}

fn PlainSummary.shape_text(self, shape: Shape) -> Text {
  notation.glue_text(@puzzle, @atlas.shapes.mask(shape))
}

fn expect_plain_sections(design: Design, top: Int) {
  (tables, explored) = (turn_table.tables_for(design.puzzle), program.atlas_of(design))
  if turn_table.is_dead(tables, design.bonds) { return }
  distances = atlas_distances.of(explored.graph)
  plain = PlainSummary { puzzle: design.puzzle, tables, atlas: explored, distances }
  text = answer(design, :unlimited, top)
  expect text.contains("\n{plain.turns_section()}\n")
  expect text.ends_with("\n{plain.farthest_section(top)}\n{plain.bottleneck_section(top)}")
}

test "map says what the plain version does, on any puzzle" (seed: u32) {
  expect_plain_sections(made_up.any_design(seed), Int(seed % 4) + 1)
}

test "map says what the plain version does, where many shapes are tied" {
  text = each(samples.bicube(), samples.winding_cube(), samples.cube3() + "glue UF+UFR DB+DBL")
  expect_plain_sections(description.parse(text), each(1, 5, 40))
}

test "map says what the plain version does, with more than 64 turns" {
  var text = samples.ring(70) + "glue p0+p1+p2\n"
  for i in 1..66 { text.add("turn H{i} (p{i} p{i + 3}) (p{i + 1} p{i + 2})\n") }
  design = description.parse(text)
  expect design.puzzle.turns.size > 64
  expect_plain_sections(design, 3)
}

// The proofs stop at masks and turn numbers. These read what's printed, and hold that to the model.

test "each route that map prints takes the shape above it home in the fewest turns" (seed: u32) {
  design = made_up.larger_design(seed, 10, 300)
  (puzzle, home) = (design.puzzle, program.pattern_of(design.puzzle, design.bonds))
  distances = model.distances(puzzle, home)
  lines = answer(design, :unlimited, 4).lines()
  expect lines.any(line => line.contains("home by "))
  for number, line in lines {
    (_, some(turns)) = line.cut_text("home by ") else continue
    shape = program.printed_pattern(puzzle, lines[number - 1])
    expect model.follow(puzzle, shape, turns) == home
    expect model.single_turns(puzzle, turns).size == distances.get(shape)
  }
}

test "no arrangement separates any two pieces of a block that map prints as glued" (seed: u32) {
  design = made_up.any_design(seed)
  puzzle = design.puzzle
  parted = model.separable_pieces(puzzle, program.pattern_of(puzzle, design.bonds))
  for line in answer(design, :unlimited, 1).lines() {
    blocks = line.strip_prefix("Effectively glued: ") else continue
    for block in blocks.words() {
      names = block.split('+').map(name => "{name}")
      expect not parted.any(((a, b)) => names.has(puzzle.pieces[a]) and names.has(puzzle.pieces[b]))
    }
  }
}
