// The links that a wavefront followed, without the masks. Each shape but the start has a *parent*,
// which it was found from, and every other link is a *crossing*.
//
// Shapes are numbered level by level. The lists here hold positions, as the wavefront does, which
// count from the first shape of the level that a link leaves.
part proofs/tree

import ./batch
import ./mask { Mask }
import ./reach
import ./search { Link, Search }
import ./shape_limit { ShapeLimit }
import ./turn_table { Permitting, TurnTable, are_reversible }
import ./wavefront { Wavefront }

// Where each list had got to, between two runs.
pub data Mark { shapes: Size, crossings: Size }

// Up to a batch of links that one turn makes from one level.
pub data Run { turn: Size, level: Size, start: Mark, end: Mark }

pub data Level { first: Size, size: Size, first_run: Size, first_crossing: Size }

pub type Tree {
  // Whether a permitted turn that disturbs no bond is kept too, as a crossing from a shape to
  // itself.
  pub readonly has_idle_turns: Bool,
  // If so, this has the number of shapes that permit each turn that comes before its reverse.
  pub readonly permitting_counts: List<Size> = [],
  pub readonly parents: List<u32> = [0],
  pub readonly sources: List<u32> = [],
  pub readonly targets: List<u32> = [],
  pub readonly runs: List<Run> = [],
  pub readonly levels: List<Level> = [first_level],
  pub readonly search: ProofOnly<Search>,
}
  claim @parents.size > 0 and @levels.first() == first_level

const first_level = Level { first: 0, size: 1, first_run: 0, first_crossing: 0 }

// Returns a tree for a wavefront that hasn't advanced yet.
pub fn Tree.new(wave: Wavefront) -> Tree {
  claim result.is_bare() and result.search == wave.search

  Tree { has_idle_turns: false, search: wave.search }
}

// Goes back to just the start of a wavefront that hasn't advanced yet, and keeps its memory.
pub fn Tree.restart(edit self, wave: Wavefront, has_idle_turns: Bool) {
  claim @is_bare() and @search == wave.search and @has_idle_turns == has_idle_turns

  @has_idle_turns = has_idle_turns
  @permitting_counts.clear()
  if has_idle_turns { @permitting_counts.grow_to(wave.permitting.size, 0) }
  @parents.truncate(1)
  @sources.clear()
  @targets.clear()
  @runs.clear()
  @levels.truncate(1)
  @search = wave.search
}

pub fn Tree.shape_count(self) -> Size { @parents.size }

// Advances the wavefront, which has to be at this tree's last level, and adds what it finds.
pub fn Tree.grow(edit self, edit wave: Wavefront, tables: [TurnTable], limit: ShapeLimit) -> Bool {
  proved require @is_up_to(wave, tables)
  claim wave.search.start() == (old wave.search).start() and @has_idle_turns == old @has_idle_turns
  claim if succeeds {
    @is_up_to(wave, tables) and wave.distance == old wave.distance + Int(result)
  }

  claim if succeeds and not result {
    @search.is_whole(tables) and @has_idle_links(tables, @search.end)
  }

  claim if fails { wave.is_over(tables, limit.shapes()) }

  wave.begin_level(tables)
  while wave.follow_run(tables, limit) {
    invariant wave.is_midway(tables) and @search == wave.search and @is_sound(tables)

    spec before = self
    proof new_shapes_come_in_order(
      self,
      wave.search,
      tables,
      wave.turn,
      wave.run_sources(),
      wave.run_targets(),
    )
    @add_run(wave.turn, wave.run_sources(), wave.run_targets(), wave.search)
    proof @run_keeps_sound(before, tables, wave.turn, wave.run_sources(), wave.run_targets())
  }

  if @has_idle_turns { @add_idle_turns(tables, wave.permitting) }
  if not wave.end_level(tables) { return false }

  spec before = self
  @levels.push(Level {
    first: wave.shapes.oldest,
    size: wave.level_size,
    first_run: @runs.size,
    first_crossing: @sources.size,
  })

  @search = wave.search
  proof @level_keeps_sound(before, tables)
  true
}

fn Tree.add_idle_turns(edit self, tables: [TurnTable], permitting: [List<Permitting>]) {
  proved require @is_sound(tables) and @has_idle_links(tables, @search.first)
  proved require wavefront.are_tests_of(permitting, tables, @search)
  claim @is_sound(tables) and @has_idle_links(tables, @search.end)
  claim @search == old @search and @has_idle_turns == old @has_idle_turns

  spec level = @search.shapes[@search.first..@search.end]
  var shapes: batch.Numbers = [0; batch.capacity]
  for turn, batches in permitting {
    for number, tested in batches {
      invariant @is_sound(tables)
        and @search == old @search
        and @has_idle_turns == old @has_idle_turns
      invariant @has_idle_links(tables, @search.first)
      invariant every earlier in 0..turn { @has_idle_links_for(tables, earlier, @search.end) }
      invariant @has_idle_links_for(
        tables,
        turn,
        min(@search.first + number * batch.capacity, @search.end),
      )

      prove turn < tables.size and wavefront.is_test_of(batches, tables[turn], level, level.size)
      count = batch.list_choice(tested.idle, u32(number * batch.capacity), edit shapes)
      proof idle_shapes_are_listed(@search, tables, turn, batches, number, shapes, count)
      spec before = self
      if count > 0 {
        @add_run(turn, shapes[..count], shapes[..count], @search)
        proof @idle_run_keeps_sound(before, tables, turn, shapes[..count])
      }

      @permitting_counts[turn] += count + tested.moving.sum(word => word.count_ones())
    }
  }
}

// Adds links from the last level. Each is written both as a parent and as a crossing, and kept as
// one of them, since a branch would be too hard to predict.
fn Tree.add_run(edit self, turn: Size, sources: [u32], targets: [u32], found: ProofOnly<Search>) {
  require sources.size == targets.size
  proved require are_in_order(
    targets,
    @parents.size - @levels[@levels.size - 1].first,
    found.shapes.size - @levels[@levels.size - 1].first,
  )
  claim @search == found and @has_added(old self, turn, sources, targets)

  (level, start) = (@levels.size - 1, Mark { shapes: @parents.size, crossings: @sources.size })
  first_new = u32(start.shapes - @levels[level].first)
  @parents.grow_by(sources.size, 0)
  @sources.grow_by(sources.size, 0)
  @targets.grow_by(sources.size, 0)
  edit parents = @parents[start.shapes..][..sources.size]
  edit crossing_sources = @sources[start.crossings..][..sources.size]
  edit crossing_targets = @targets[start.crossings..][..sources.size]
  var crossed: Size = 0
  for i, target in targets {
    invariant every j in 0..i { targets[j] < first_new + i - crossed }
    invariant every k in 0..i - crossed {
      any j in 0..i { targets[j] == first_new + k and sources[j] == parents[k] }
    }

    parents[i - crossed] = sources[i]
    (crossing_sources[crossed], crossing_targets[crossed]) = (sources[i], target)
    crossed += Int(target < first_new)
  }

  end = Mark { shapes: start.shapes + sources.size - crossed, crossings: start.crossings + crossed }
  @parents.truncate(end.shapes)
  @sources.truncate(end.crossings)
  @targets.truncate(end.crossings)
  @runs.push(Run { turn, level, start, end })
  @search = found
}

pub fn Tree.runs_from(self, level: Size) -> [Run] {
  @runs[@levels[level].first_run..(@levels.get(level + 1)?.first_run else @runs.size)]
}

pub fn Tree.distance(self, shape: Size) -> Size {
  @levels.partition_point(level => level.first <= shape) - 1
}

// Returns the turns of a shortest route from a shape back to the start. Where there's a choice, it
// takes the turn that was described first.
pub fn Tree.route_back(self, tables: [TurnTable], from: Size) -> List<Size> {
  require from < @parents.size
  proved require @is_sound(tables)
  claim reach.is_shortest(tables, @search.shapes[from], result, @search.start())
  claim result.size == @search.distances[from]

  var route = List<Size>(), shape = from
  while shape > 0 {
    // The route so far leads to this shape, and each of its turns has come one nearer.
    invariant reach.leads(tables, @search.shapes[from], route, @search.shapes[shape])
    invariant shape < @parents.size
      and route.size + @search.distances[shape] == @search.distances[from]

    number = @runs.partition_point(run => run.end.shapes <= shape)
    run = @runs[number]
    (turn, parent) = (tables[run.turn].reverse, @levels[run.level].first + @parents[shape])
    proof {
      @parent_is_nearer(tables, number, shape)
      reach.link_leads_back(tables, @search.shapes[parent], run.turn, @search.shapes[shape])
      reach.route_goes_on(
        tables,
        @search.shapes[from],
        route,
        @search.shapes[shape],
        turn,
        @search.shapes[parent],
      )
    }

    route.push(turn)
    shape = parent
  }

  proof {
    @search.start_is_nearest(tables)
    reach.nothing_is_shorter(tables, @search.shapes[from], route, @search.start())
  }

  route
}

// Returns the bonds of a shape, given those of the start.
pub fn Tree.bonds_of(self, tables: [TurnTable], start: [u64], shape: Size) -> Mask {
  require shape < @parents.size
  proved require @is_sound(tables) and @search.start() == start
  claim result == @search.shapes[shape]

  var bonds = start.list()
  route = @route_back(tables, shape)
  for back in reverse route {
    spec nearer = bonds
    bonds = tables[tables[back].reverse].moved(bonds) else panic("a link's turn is permitted")
    proof reach.link_leads_back(tables, nearer, tables[back].reverse, bonds)
  }

  proof reach.route_has_one_start(tables, bonds, @search.shapes[shape], route, start)
  bonds
}

// Returns a shortest route from the start to any of these shapes of the last level, and the one
// that it ends at. Where there's a choice, it takes the turn that was described first.
pub fn Tree.route_out(self, tables: [TurnTable], ends: [Size]) -> (List<Size>, Size) {
  proved require @is_sound(tables)
  claim result.1 < @parents.size and result.0.size == @search.distances[result.1]
  claim reach.leads(tables, @search.start(), result.0, @search.shapes[result.1])

  // For each shape that leads to one of the ends, its first turn that does, and the next shape.
  var steps = Map<Size, (Size, Size)>(), leads_there = List.filled(@shape_count(), false)
  for end in ends { leads_there[end] = true }
  for run in reverse @runs {
    invariant are_steps_out(steps, @search, tables)

    proof @run_is_real(tables, run)
    level = @levels[run.level]
    @each_link(run, (source, target) => {
      if leads_there[target] and target >= level.first + level.size {
        leads_there[source] = true
        edit step = steps.get_or_insert(source, (run.turn, target))
        step = min(step, (run.turn, target))
      }
    })
  }

  var route = List<Size>(), shape: Size = 0
  while steps.get(shape) is some((turn, next)) {
    // Each step goes a level further out, so the route is never longer than it has to be.
    invariant shape < @parents.size and route.size == @search.distances[shape]

    proof reach.route_goes_on(
      tables,
      @search.start(),
      route,
      @search.shapes[shape],
      turn,
      @search.shapes[next],
    )
    route.push(turn)
    shape = next
  }

  (route, shape)
}

// Visits each of a run's links, with the numbers of its two shapes.
fn Tree.each_link(self, run: Run, visit: fn(Size, Size)) {
  first = @levels[run.level].first
  for shape in run.start.shapes..run.end.shapes { visit(first + @parents[shape], shape) }
  for i in run.start.crossings..run.end.crossings {
    visit(first + @sources[i], first + @targets[i])
  }
}

// Roughly how many sweeps over a tree's links take as long as exploring it again, which has to make
// each turn and look up each shape. It's only an estimate, and changes no answer.
const sweeps_per_search = 6

// Whether `farthest_from` is quicker for so many shapes than exploring from each. It makes about
// one sweep over the links for each level, and that serves up to 64 of the shapes.
pub fn Tree.is_quicker_for(self, count: Size) -> Bool {
  @levels.size <= sweeps_per_search * min(count, 64)
}

// Returns how far the farthest shape is from each of these. It spreads out from 64 of them at once,
// with a bit for each, and goes over every link for each turn of that distance.
pub fn Tree.farthest_from(self, starts: [Size]) -> List<Size> {
  var links = List<(u32, u32)>(), farthest = List<Size>.filled(starts.size, 0)
  for run in @runs {
    @each_link(run, (source, target) => links.push((u32(source), u32(target))))
  }

  for first in 0..starts.size by 64 {
    var reached = List.filled(@shape_count(), u64(0))
    for bit, start in starts[first..].first_items(64) { reached[start] |= u64(1) << bit }
    var next = copy reached
    loop {
      for (a, b) in links {
        next[a] |= reached[b]
        next[b] |= reached[a]
      }

      var spreading: u64 = 0
      for shape, edit bits in reached { spreading |= replace(edit bits, next[shape]) ^ next[shape] }
      if spreading == 0 { break }
      mask.each_seam([spreading], bit => { farthest[first + bit] += 1 })
    }
  }

  farthest
}

// It has just the start.
pub spec fn Tree.is_bare(self) -> Bool {
  @parents.size == 1
    and @levels.size == 1
    and @runs.size == 0
    and @sources.size == 0
    and @targets.size == 0
}

// It has all that a wavefront has found.
pub spec fn Tree.is_up_to(self, wave: Wavefront, tables: [TurnTable]) -> Bool {
  wave.is_ready(tables)
    and @search == wave.search
    and @is_sound(tables)
    and @has_idle_links(tables, @search.first)
}

// It has every shape of a design, and every permitted turn or its reverse.
pub spec fn Tree.is_whole(self, tables: [TurnTable], start: [u64]) -> Bool {
  @is_sound(tables)
    and @search.start() == start
    and @search.is_whole(tables)
    and @has_idle_turns
    and @has_idle_links(tables, @search.end)
}

// It has the shapes, the levels and the links of its search.
pub spec fn Tree.is_sound(self, tables: [TurnTable]) -> Bool {
  @search.is_sound(tables)
    and @parents.size == @search.shapes.size
    and @levels.size == @search.distance + 1
    and @levels[@levels.size - 1].first == @search.first
    and @sources.size == @targets.size
    and are_levels_of(@levels, @search)
    and are_laid_out(@runs, @levels, @parents.size, @sources.size)
    and are_real(@runs, @levels, @parents, @sources, @targets, @search, tables)
    and every link in @search.links { @has_link(link.from, link.turn, link.to) }
}

pub spec fn Tree.has_link(self, from: Int, turn: Int, to: Int) -> Bool {
  is_kept(@runs, @levels, @parents, @sources, @targets, from, turn, to)
}

// If it keeps idle turns, it has those of the first so many shapes.
pub spec fn Tree.has_idle_links(self, tables: [TurnTable], shape_count: Int) -> Bool {
  every turn in 0..tables.size { @has_idle_links_for(tables, turn, shape_count) }
}

spec fn Tree.has_idle_links_for(self, tables: [TurnTable], turn: Int, shape_count: Int) -> Bool {
  every shape in 0..shape_count {
    if @has_idle_turns and @search.is_idle(tables, shape, turn) and turn <= tables[turn].reverse {
      @has_link(shape, turn, shape)
    }
  }
}
