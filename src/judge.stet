// Measures many designs on all cores, and each only as closely as its rank calls for.
import parallel
import ./figures { Figures, Outcome, Rank, Ranking }
import ./kin { Kin }
import ./mirror { Mirror }
import ./puzzle { Puzzle }
import ./shape_limit { ShapeLimit }
import ./shape_set { ShapeSet }
import ./spin { Spin }
import ./standards { Numbered }
import ./surveyor { Detail, Surveyor }
import ./turn_table { TurnTable }

// New designs are gone over three times. The first pass gives each an estimate. The second finishes
// those that may come first, which raises the bar for the rest, and the third finishes any others
// that are still contenders.
type Pass = estimate | finish_best | finish_contenders

// The designs that one core is given, end to end, and their families if there's a mirror.
type Share { designs: [u64], families: [u32] }

// Finds the designs that have one of the best few ranks.
pub type Judge {
  tables: List<TurnTable>,
  spins: List<Spin>,
  width: Size,
  ranking: Ranking,
  limit: ShapeLimit,
  // The best ranks so far, in order.
  leaders: List<Rank> = [],
  most_leaders: Int,
  // Where designs are likely to be alike, only standard ones are measured, and they're remembered.
  mirror: Mirror? = none,
  standards: ShapeSet,
  outcomes: List<Outcome> = [],
  // Past this many outcomes, it forgets them and starts again.
  most_remembered: Size,
}
  claim turn_table.are_reversible(@tables, @width)

pub fn Judge.new(
  puzzle: Puzzle,
  ranking: Ranking,
  most_leaders: Int,
  limit: ShapeLimit,
  most_remembered: Size,
) -> Judge {
  (tables, spins, width) = (turn_table.tables_for(puzzle), spin.spins_for(puzzle), puzzle.width())
  Judge {
    tables,
    spins,
    width,
    ranking,
    limit,
    most_leaders,
    standards: ShapeSet.new(width),
    most_remembered,
  }
}

// Has it look for designs that are alike, which only pays if it's given many of those that exist.
pub fn Judge.expect_lookalikes(edit self, puzzle: Puzzle) { @mirror = Mirror.new(puzzle) }

// A *contender* ranks as well as one of the leaders, or there's still room among them. They only
// get better, so figures that aren't a contender's now never will be.
pub fn Judge.is_contender(self, figures: Figures) -> Bool { @is_in_top(@most_leaders, figures) }

fn Judge.is_in_top(self, top: Int, figures: Figures) -> Bool {
  @leaders.size < top or figures.rank(@ranking) <= @leaders[top - 1]
}

// Measures designs, whose masks lie end to end, and returns the number of each one's outcome. Any
// contender has all of its figures.
pub fn Judge.measure(edit self, designs: [u64]) -> List<u32> {
  if @mirror is none or @outcomes.size > @most_remembered {
    @standards = ShapeSet.new(@width)
    @outcomes.clear()
  }

  some(mirror) = @mirror else {
    @outcomes = @measure_new(designs, [])
    return List.filled_by(@outcomes.size, number => u32(number))
  }

  Numbered { numbers, fresh } = standards.number(edit @standards, mirror, designs)
  outcomes = @measure_new(fresh.designs, fresh.families)
  @outcomes.grow_by(outcomes.size, :unknown)
  for i, number in fresh.numbers { @outcomes[number] = outcomes[i] }
  numbers
}

pub fn Judge.outcome(self, number: u32) -> Outcome { @outcomes[number] }

// `families` is empty if there's no mirror.
fn Judge.measure_new(edit self, designs: [u64], families: [u32]) -> List<Outcome> {
  var outcomes = List.filled(designs.size / @width, Outcome.unknown)
  bounds = standards.part_bounds(outcomes.size, families)
  for pass in Pass.all {
    parallel.parts(edit outcomes, bounds, (k, edit their_outcomes) => {
      (start, end) = (bounds[k], bounds[k + 1])
      share = Share {
        designs: designs[start * @width..end * @width],
        families: if families.is_empty() { families } else { families[start..end] },
      }

      match pass {
        :estimate => @estimate(share, edit their_outcomes)
        :finish_best => @finish(share, 1, edit their_outcomes)
        :finish_contenders => @finish(share, @most_leaders, edit their_outcomes)
      }
    })

    @update_leaders(outcomes)
  }

  outcomes
}

fn Judge.update_leaders(edit self, outcomes: [Outcome]) {
  var ranks = Set.of(@leaders)
  for outcome in outcomes {
    if outcome is :alive(known) and known.has_farthest and @is_contender(known.figures) {
      ranks.add(known.figures.rank(@ranking))
    }
  }

  @leaders = ranks.keys().sorted()
  @leaders.truncate(@most_leaders)
}

// Tells which designs are dead or over the limit, and estimates the others' figures. An estimate
// mustn't rank below the truth, so bottlenecks are counted at once if the ranking goes by them.
fn Judge.estimate(self, share: Share, edit outcomes: [Outcome]) {
  for design, edit outcome in outcomes {
    if turn_table.is_dead(@tables, share.designs.chunk(design, @width)) { outcome = :dead }
  }

  detail: Detail = if @ranking is :bottlenecks | :cutoff { :bottlenecks } else { :levels }
  var surveyor = @surveyor_for(share, outcomes, outcome => outcome is :unknown) else return
  for design in 0..outcomes.size {
    if outcomes[design] is :unknown { surveyor.measure(design, detail, @limit, edit outcomes) }
  }
}

// Finds all the figures of each design that may have one of the `top` best ranks. They're alive, so
// they needn't be counted against the limit again.
fn Judge.finish(self, share: Share, top: Int, edit outcomes: [Outcome]) {
  var surveyor = @surveyor_for(share, outcomes, outcome => @is_unfinished(outcome, top)) else return
  for design in 0..outcomes.size {
    if not @is_unfinished(outcomes[design], top) { continue }
    needed = missing_detail(outcomes[design])
    if surveyor.may_find_relatives(design) {
      // Each atlas gets one try at finishing its designs together.
      surveyor.measure(design, needed.with_links(), :unlimited, edit outcomes)
      surveyor.finish_relatives(outcome => @is_unfinished(outcome, top), edit outcomes)
    } else {
      surveyor.measure(design, needed, :unlimited, edit outcomes)
    }
  }
}

fn Judge.is_unfinished(self, outcome: Outcome, top: Int) -> Bool {
  outcome is :alive(known) and not known.is_exact() and @is_in_top(top, known.figures)
}

fn missing_detail(outcome: Outcome) -> Detail {
  if outcome is :alive(known) and known.has_bottlenecks { :levels } else { :bottlenecks }
}

// Returns a surveyor for the designs whose outcomes are wanted, or none if there aren't any.
fn Judge.surveyor_for(
  self,
  share: Share,
  outcomes: [Outcome],
  is_wanted: fn(Outcome) -> Bool,
) -> Surveyor? {
  from self, share

  count = outcomes.count(is_wanted)
  if count == 0 { return none }
  var kin: Kin? = none
  if @mirror is some(mirror) and count > 1 {
    kin = Kin.new(mirror, share.designs, share.families, design => is_wanted(outcomes[design]))
  }

  Surveyor.new(@tables, @spins, @width, share.designs, kin)
}
