// Explores many gluings of one puzzle on all cores, and ranks them.
import parallel
import unicode
import ./atlas { Atlas, ShapeLimit, TooManyShapes }
import ./bottlenecks
import ./gluings { Gluings }
import ./mask { Mask }
import ./notation
import ./puzzle { Puzzle }
import ./routes
import ./turn_table { TurnTable }

// Gluings are gathered in rounds, so a survey needn't hold them all. Each core takes a batch at a
// time, and uses one atlas for all of it.
const round_size = 16_384
const batch_size = 8

// `cut_off` is that of the worst bottleneck.
data Figures { shapes: Size, farthest: Size, bottlenecks: Size, cut_off: Size }

type Outcome = dead | too_large | alive(Figures)

pub type Ranking = farthest | shapes | bottlenecks | cutoff

// A number of gluings, and the first few of them.
type Group { count: Size = 0, examples: List<Mask> = [] }

// `top` is how many designs of each kind to show.
pub data Settings { ranking: Ranking, top: Int, limit: ShapeLimit }

pub type Survey {
  puzzle: Puzzle,
  tables: List<TurnTable>,
  settings: Settings,
  dead: Group = Group {},
  too_large: Group = Group {},
  // Gluings with the same figures are mostly rotations or mirror images of each other, which would
  // crowd out the rest, so they share a row.
  alive: Map<Figures, Group> = Map(),
}

pub fn Survey.new(puzzle: Puzzle, settings: Settings) -> Survey {
  Survey { puzzle, tables: turn_table.tables_for(puzzle), settings }
}

pub fn Survey.try_every(edit self, gluings: Gluings) {
  var round = List<Mask>()
  gluings.each(bonds => {
    round.push(bonds)
    if round.size == round_size {
      @try_these(round)
      round.clear()
    }
  })

  @try_these(round)
}

// Tries gluings at random, or all of them if there are no more than `count`. Then it climbs: at
// each step it takes the best design that it hasn't yet taken, and tries moving each of its bonds.
pub fn Survey.try_sample(edit self, gluings: Gluings, count: Int, seed: Int, climbs: Size) {
  if not gluings.outnumber(count) { return @try_every(gluings) }
  var tried = gluings.sample(count, seed)
  for round in tried.keys().chunks(round_size) { @try_these(round) }

  var taken = Set<Figures>()
  for _ in 0..climbs {
    best = @ranked().first_where(figures => not taken.has(figures)) else return
    taken.add(best)
    fresh = gluings.near(@group_with(best).examples[0]).filter(bonds => not tried.has(bonds))
    tried.extend(fresh)
    @try_these(fresh)
  }
}

// The outcomes are counted in the order of the gluings, so the cores' timing can't show.
fn Survey.try_these(edit self, gluings: [Mask]) {
  outcomes = parallel.map(gluings.chunks(batch_size).list(), batch => {
    var scratch = Atlas.new(@puzzle)
    batch.map(bonds => measure(edit scratch, @tables, bonds, @settings.limit))
  })

  for i, outcome in outcomes.flatten() {
    match outcome {
      :dead => @dead.add(gluings[i], @settings.top)
      :too_large => @too_large.add(gluings[i], @settings.top)
      :alive(figures) => @alive.get_or_insert(figures, Group {}).add(gluings[i], 1)
    }
  }
}

fn measure(edit scratch: Atlas, tables: [TurnTable], bonds: Mask, limit: ShapeLimit) -> Outcome {
  if atlas.is_dead(tables, bonds) { return :dead }
  scratch.explore(tables, bonds, limit) catch TooManyShapes(_) { return :too_large }
  found = bottlenecks.find(scratch.graph)
  :alive(Figures {
    shapes: scratch.shapes.size,
    farthest: routes.greatest(routes.distances(scratch.graph)),
    bottlenecks: found.size,
    cut_off: found.map(bottleneck => bottleneck.cut_off).max() else 0,
  })
}

fn Group.add(edit self, bonds: Mask, most_examples: Int) {
  @count += 1
  if @examples.size < most_examples { @examples.push(bonds) }
}

// Best first. Ties go to the design that has the farthest shape, and then to the smaller atlas.
fn Figures.sort_key(self, ranking: Ranking) -> (Int, Int, Int) {
  score = match ranking {
    :farthest => @farthest
    :shapes => @shapes
    :bottlenecks => @bottlenecks
    :cutoff => @cut_off
  }

  (-score, -@farthest, @shapes)
}

fn Survey.ranked(self) -> List<Figures> {
  @alive.keys().sorted_by(figures => figures.sort_key(@settings.ranking))
}

pub fn Survey.summary(self) -> Text {
  alive = @alive.values().sum(group => group.count)
  total = (alive + @dead.count + @too_large.count).with_noun("gluing")
  var heading = "Surveyed {total}: {alive.with_commas()} alive, {@dead.count.with_commas()} dead"
  if @too_large.count > 0 {
    heading.add(", {@too_large.count.with_commas()} over the limit")
  }

  var sections: List<Text> = ["{heading}\n"]
  if alive > 0 { sections.push(@ranking_section()) }
  if @dead.count > 0 { sections.push(@group_section("Dead", @dead)) }
  if @too_large.count > 0 {
    sections.push(
      @group_section("Over {@settings.limit.with_noun("shape")}, so not ranked", @too_large)
    )
  }

  sections.join("\n")
}

fn Survey.ranking_section(self) -> Text {
  var rows: List<List<Text>> = [["Shapes", "Farthest", "Bottlenecks", "Cut off", "Alike", "Glue"]]
  for figures in @ranked().first_items(@settings.top) {
    group = @group_with(figures)
    numbers = [figures.shapes, figures.farthest, figures.bottlenecks, figures.cut_off, group.count]
    rows.push(numbers.map(n => n.with_commas()) + [notation.glue_text(@puzzle, group.examples[0])])
  }

  unicode.format_table(rows, [:right, :right, :right, :right, :right, :left])
}

fn Survey.group_with(self, figures: Figures) -> read Group {
  @alive.get(figures) else panic("ranked figures come from the survey")
}

fn Survey.group_section(self, title: Str, group: Group) -> Text {
  var text = "{title}: {group.count.with_noun("gluing")}\n"
  for bonds in group.examples { text.add("  {notation.glue_text(@puzzle, bonds)}\n") }
  text
}
