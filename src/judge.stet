// Measures many designs on all cores, and each only as closely as its place in the ranking needs.
import parallel
import ./figures { Estimate, Figures, Outcome, Rank, Ranking }
import ./kin { Kin, Sighting }
import ./mirror { Mirror }
import ./puzzle { Puzzle }
import ./scout { Scout }
import ./shape_limit { ShapeLimit, TooManyShapes }
import ./shape_set { ShapeSet }
import ./spin { Spin }
import ./standards { Numbered }
import ./tree { Tree }
import ./turn_table { TurnTable }

// Finds the designs that have one of the best few ranks.
pub type Judge {
  tables: List<TurnTable>,
  spins: List<Spin>,
  width: Size,
  ranking: Ranking,
  limit: ShapeLimit,
  // The best ranks so far, in order. There are at most `places` of them.
  leaders: List<Rank> = [],
  places: Int,
  // Where designs are likely to be alike, only standard ones are measured, and they're remembered.
  mirror: Mirror? = none,
  standards: ShapeSet,
  outcomes: List<Outcome> = [],
  // Past this many outcomes, it forgets them and starts again.
  most_remembered: Size,
}
  claim turn_table.are_reversible(@tables, @width)

pub fn Judge.new(
  puzzle: Puzzle,
  ranking: Ranking,
  places: Int,
  limit: ShapeLimit,
  most_remembered: Size,
) -> Judge {
  (tables, spins, width) = (turn_table.tables_for(puzzle), spin.spins_for(puzzle), puzzle.width())
  Judge {
    tables,
    spins,
    width,
    ranking,
    limit,
    places,
    standards: ShapeSet.new(width),
    most_remembered,
  }
}

// Has it look for designs that are alike, which only pays if it's given many of those that exist.
pub fn Judge.expect_lookalikes(edit self, puzzle: Puzzle) { @mirror = Mirror.new(puzzle) }

// The leaders only get better, so figures that don't place now never will.
pub fn Judge.is_placed(self, figures: Figures) -> Bool { @is_within(@places, figures) }

fn Judge.is_within(self, places: Int, figures: Figures) -> Bool {
  places > 0 and (@leaders.size < places or figures.rank(@ranking) <= @leaders[places - 1])
}

// Measures designs, whose masks lie end to end, and returns the number of each one's outcome. Any
// that's placed has all of its figures.
pub fn Judge.measure(edit self, designs: [u64]) -> List<u32> {
  if @mirror is none or @outcomes.size > @most_remembered {
    @standards = ShapeSet.new(@width)
    @outcomes.clear()
  }

  some(mirror) = @mirror else {
    @outcomes = @measure_new(designs, [])
    return List.filled_by(@outcomes.size, number => u32(number))
  }

  Numbered { numbers, fresh } = standards.number(edit @standards, mirror, designs)
  outcomes = @measure_new(fresh.designs, fresh.families)
  @outcomes.grow_by(outcomes.size, :unknown)
  for i, number in fresh.numbers { @outcomes[number] = outcomes[i] }
  numbers
}

pub fn Judge.outcome(self, number: u32) -> Outcome { @outcomes[number] }

// The first pass gives every design an estimate. The second completes those that may come first,
// which raises the bar, and the third completes the rest that may be placed. `families` is empty if
// there's no mirror.
fn Judge.measure_new(edit self, designs: [u64], families: [u32]) -> List<Outcome> {
  var outcomes = List.filled(designs.size / @width, Outcome.unknown)
  bounds = standards.part_bounds(outcomes.size, families)
  for places in [0, 1, @places] {
    parallel.parts(edit outcomes, bounds, (k, edit part) => {
      (start, end) = (bounds[k], bounds[k + 1])
      kin_families = if families.is_empty() { families } else { families[start..end] }
      @explore_part(designs[start * @width..end * @width], kin_families, places, edit part)
    })

    @update_leaders(outcomes)
  }

  outcomes
}

fn Judge.update_leaders(edit self, outcomes: [Outcome]) {
  var ranks = Set.of(@leaders)
  for outcome in outcomes {
    if outcome is :alive(known) and known.has_farthest and @is_placed(known.figures) {
      ranks.add(known.figures.rank(@ranking))
    }
  }

  @leaders = ranks.keys().sorted()
  @leaders.truncate(@places)
}

fn Judge.needs_more(self, outcome: Outcome, places: Int) -> Bool {
  match outcome {
    :unknown => true
    :dead | :too_large => false
    :alive(known) => not known.is_exact() and @is_within(places, known.figures)
  }
}

fn Judge.explore_part(
  self,
  designs: [u64],
  families: [u32],
  places: Int,
  edit outcomes: [Outcome],
) {
  for design, edit outcome in outcomes {
    if outcome is :unknown and turn_table.is_dead(@tables, designs.chunk(design, @width)) {
      outcome = :dead
    }
  }

  count = outcomes.count(outcome => @needs_more(outcome, places))
  if count == 0 { return }
  var scout = Scout.new(@width, @tables.size), kin: Kin? = none
  if @mirror is some(mirror) and count > 1 {
    kin = Kin.new(mirror, designs, families, design => @needs_more(outcomes[design], places))
  }

  var is_sighted = List.filled(outcomes.size, false)
  for design in 0..outcomes.size {
    if not @needs_more(outcomes[design], places) { continue }
    counts_bottlenecks = match outcomes[design] {
      :alive(known) => not known.has_bottlenecks
      else => @ranking is :bottlenecks | :cutoff
    }

    // Each atlas gets one try at completing its designs together, which needs its links.
    tries_together = places > 0 and kin is not none and not is_sighted[design]
    (bonds, keeps_links) = (designs.chunk(design, @width), counts_bottlenecks or tries_together)

    // A design that's known to be within the limit needn't be counted against it again.
    limit = if outcomes[design] is :unknown { @limit } else { :unlimited }
    found = @explore(edit scout, bonds, limit, keeps_links, counts_bottlenecks, edit kin)
    outcomes[design].learn(found, 0)
    if edit kin is some(relatives) {
      for seen in relatives.sightings {
        outcomes[seen.design].learn(found, seen.distance)
        is_sighted[seen.design] = true
      }

      if tries_together {
        @complete_together(scout.explorer.tree, relatives.sightings, places, edit outcomes)
      }

      relatives.sightings.clear()
    }
  }
}

fn Judge.explore(
  self,
  edit scout: Scout,
  bonds: [u64],
  limit: ShapeLimit,
  keeps_links: Bool,
  counts_bottlenecks: Bool,
  edit kin: Kin?,
) -> Outcome {
  require bonds.size == @width

  scout.explore(
    @tables,
    @spins,
    bonds,
    limit,
    if keeps_links { :links } else { :nothing },
    wave => {
      if edit kin is some(relatives) { relatives.look_at(wave) }
    },
  ) catch TooManyShapes(_) {
    return :too_large
  }

  figures = scout.figures(counts_bottlenecks)
  :alive(Estimate { figures, has_farthest: true, has_bottlenecks: counts_bottlenecks })
}

// Finds the farthest shape for all the designs in a tree that still need it, if there are enough of
// them to be quicker than exploring each.
fn Judge.complete_together(
  self,
  tree: Tree,
  sightings: [Sighting],
  places: Int,
  edit outcomes: [Outcome],
) {
  var wanted = sightings.filter(seen => @needs_more(outcomes[seen.design], places))
  wanted.sort_by_int(seen => seen.design)
  wanted.dedup_by(seen => seen.design)
  if not tree.is_quicker_for(wanted.size) { return }
  for i, farthest in tree.farthest_from(wanted.map(seen => seen.shape)) {
    if edit outcomes[wanted[i].design] is :alive(known) {
      (known.figures.farthest, known.has_farthest) = (u32(farthest), true)
    }
  }
}
