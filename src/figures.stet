// Measures many designs on all cores, and each only as closely as its place in the ranking needs.
import ./atlas { ShapeLimit, TooManyShapes }
import ./bottlenecks
import ./puzzle { Puzzle }
import ./scout { Scout }
import ./spin { Spin }
import ./turn_table { TurnTable }

// `cut_off` is that of the worst bottleneck.
pub data Figures { shapes: Size, farthest: Size, bottlenecks: Size = 0, cut_off: Size = 0 }

pub type Ranking = farthest | shapes | bottlenecks | cutoff

// Smaller is better.
pub type Rank = (Int, Int, Int)

// Ties go to the design that has the farthest shape, and then to the smaller atlas.
pub fn Figures.rank(self, ranking: Ranking) -> Rank {
  score = match ranking {
    :farthest => @farthest
    :shapes => @shapes
    :bottlenecks => @bottlenecks
    :cutoff => @cut_off
  }

  (-score, -@farthest, @shapes)
}

// What's known of a design that's alive. Its bottlenecks stay at 0 until they're counted.
pub data Estimate { figures: Figures, has_bottlenecks: Bool }

pub type Outcome = unknown | dead | too_large | alive(Estimate)

// Finds the designs that have one of the best few ranks.
pub type Judge {
  tables: List<TurnTable>,
  spins: List<Spin>,
  width: Size,
  ranking: Ranking,
  limit: ShapeLimit,
  // The best ranks so far, in order. There are at most `places` of them.
  leaders: List<Rank> = [],
  places: Int,
}

pub fn Judge.new(puzzle: Puzzle, ranking: Ranking, places: Int, limit: ShapeLimit) -> Judge {
  tables = turn_table.tables_for(puzzle)
  Judge { tables, spins: spin.spins_for(puzzle), width: puzzle.width(), ranking, limit, places }
}

// The leaders only get better, so figures that don't place now never will.
pub fn Judge.is_placed(self, figures: Figures) -> Bool {
  @leaders.size < @places or figures.rank(@ranking) <= @leaders[@places - 1]
}

// Measures designs, whose masks lie end to end. Afterward, any that's placed has all its figures.
pub fn Judge.measure(edit self, designs: [u64]) -> List<Outcome> {
  var outcomes = List.filled(designs.size / @width, Outcome.unknown)
  @explore_all(designs, edit outcomes)
  @update_leaders(outcomes)
  @explore_all(designs, edit outcomes)
  outcomes
}

fn Judge.update_leaders(edit self, outcomes: [Outcome]) {
  var ranks = Set.of(@leaders)
  for outcome in outcomes {
    if outcome is :alive(known) and @is_placed(known.figures) {
      ranks.add(known.figures.rank(@ranking))
    }
  }

  @leaders = ranks.keys().sorted()
  @leaders.truncate(@places)
}

fn Judge.needs_more(self, outcome: Outcome) -> Bool {
  match outcome {
    :unknown => true
    :dead | :too_large => false
    :alive(known) => not known.has_bottlenecks and @is_placed(known.figures)
  }
}

// Each core takes a few designs at a time, and uses one scout for all of them.
fn Judge.explore_all(self, designs: [u64], edit outcomes: [Outcome]) {
  outcomes.parallel_chunks((outcomes.size / 512).clamp(1, 64), (first, edit part) => {
    if not part.any(outcome => @needs_more(outcome)) { return }
    var scout = Scout.new(@width, @tables.size)
    for i, edit outcome in part {
      if not @needs_more(outcome) { continue }
      counts_bottlenecks = outcome is :alive(_) or @ranking is :bottlenecks | :cutoff
      outcome = @explore(edit scout, designs.chunk(first + i, @width), counts_bottlenecks)
    }
  })
}

fn Judge.explore(self, edit scout: Scout, bonds: [u64], counts_bottlenecks: Bool) -> Outcome {
  if atlas.is_dead(@tables, bonds) { return :dead }
  scout.explore(
    @tables,
    @spins,
    bonds,
    @limit,
    keeps_links: counts_bottlenecks,
  ) catch TooManyShapes(_) {
    return :too_large
  }

  var figures = Figures { shapes: scout.wave.shapes.size, farthest: scout.wave.distance }
  if counts_bottlenecks {
    for bottleneck in bottlenecks.find(scout.tree) {
      figures.bottlenecks += 1
      figures.cut_off = max(figures.cut_off, bottleneck.cut_off)
    }
  }

  :alive(Estimate { figures, has_bottlenecks: counts_bottlenecks })
}
