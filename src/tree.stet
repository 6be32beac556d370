// The links that a wavefront followed, without the masks. Each shape but the start has a *parent*,
// which it was found from, and every other link is a *crossing*.
//
// Shapes are numbered level by level. The lists here hold positions, as the wavefront does, which
// count from the first shape of the level that a link leaves.
import ./atlas { ShapeLimit }
import ./batch
import ./mask { Mask }
import ./turn_table { TurnTable, are_reversible }
import ./wavefront { Wavefront }

// Where each list had got to, between two runs.
pub data Mark { shapes: Size, crossings: Size }

// Up to a batch of links that one turn makes from one level.
pub data Run { turn: Size, level: Size, start: Mark, end: Mark }

pub data Level { first: Size, size: Size, first_run: Size, first_crossing: Size }

pub type Tree {
  // Whether a permitted turn that disturbs no bond is kept too, as a crossing from a shape to
  // itself.
  has_idle_turns: Bool,
  // If so, this has the number of shapes that permit each turn that comes before its reverse.
  pub readonly permitting_counts: List<Size> = [],
  pub readonly parents: List<u32> = [0],
  pub readonly sources: List<u32> = [],
  pub readonly targets: List<u32> = [],
  pub readonly runs: List<Run> = [],
  pub readonly levels: List<Level> = [Level { first: 0, size: 1, first_run: 0, first_crossing: 0 }],
}

pub fn Tree.new() -> Tree { Tree { has_idle_turns: false } }

// Returns the whole tree of a design, with its idle turns.
pub fn Tree.of(tables: [TurnTable], start: [u64], limit: ShapeLimit) -> Tree {
  proved require are_reversible(tables, start.size)

  var tree = Tree { has_idle_turns: true, permitting_counts: List.filled(tables.size, 0) }
  var wave = Wavefront.new(start.size, tables.size)
  wave.restart(tables, start)
  while tree.grow(edit wave, tables, limit) {
    invariant wave.is_ready(tables)
  }

  tree
}

// Goes back to just the start, and keeps its memory.
pub fn Tree.restart(edit self) {
  @parents.truncate(1)
  @sources.clear()
  @targets.clear()
  @runs.clear()
  @levels.truncate(1)
}

pub fn Tree.shape_count(self) -> Size { @parents.size }

// Advances the wavefront, which has to be at this tree's last level, and adds what it finds.
pub fn Tree.grow(edit self, edit wave: Wavefront, tables: [TurnTable], limit: ShapeLimit) -> Bool {
  proved require wave.is_ready(tables)
  claim wave.search.start() == (old wave.search).start()
  claim if succeeds {
    wave.is_ready(tables) and (result or wave.search.is_whole(tables))
  }

  claim if fails { wave.is_over(tables, limit) }

  wave.begin_level(tables)
  while wave.follow_run(tables, limit) {
    invariant wave.is_midway(tables) and wave.search.start() == (old wave.search).start()

    @add_run(wave.turn, wave.run_sources(), wave.run_targets())
  }

  has_grown = wave.end_level(tables)
  if @has_idle_turns { @add_idle_turns(wave) }
  if has_grown {
    @levels.push(Level {
      first: wave.shapes.oldest,
      size: wave.level_size,
      first_run: @runs.size,
      first_crossing: @sources.size,
    })
  }

  has_grown
}

fn Tree.add_idle_turns(edit self, wave: Wavefront) {
  var shapes: batch.Numbers = [0; batch.capacity]
  for turn, batches in wave.permitting {
    for number, permitting in batches {
      count = batch.list_choice(permitting.idle, u32(number * batch.capacity), edit shapes)
      if count > 0 { @add_run(turn, shapes[..count], shapes[..count]) }
      @permitting_counts[turn] += count + permitting.moving.sum(word => word.count_ones())
    }
  }
}

// Adds links from the last level. Each is written both as a parent and as a crossing, and kept as
// one of them, since a branch would be too hard to predict.
fn Tree.add_run(edit self, turn: Size, sources: [u32], targets: [u32]) {
  require sources.size == targets.size

  (level, start) = (@levels.size - 1, Mark { shapes: @parents.size, crossings: @sources.size })
  first_new = u32(start.shapes - @levels[level].first)
  @parents.grow_by(sources.size, 0)
  @sources.grow_by(sources.size, 0)
  @targets.grow_by(sources.size, 0)
  edit parents = @parents[start.shapes..][..sources.size]
  edit crossing_sources = @sources[start.crossings..][..sources.size]
  edit crossing_targets = @targets[start.crossings..][..sources.size]
  var crossed: Size = 0
  for i, target in targets {
    parents[i - crossed] = sources[i]
    (crossing_sources[crossed], crossing_targets[crossed]) = (sources[i], target)
    crossed += Int(target < first_new)
  }

  end = Mark { shapes: start.shapes + sources.size - crossed, crossings: start.crossings + crossed }
  @parents.truncate(end.shapes)
  @sources.truncate(end.crossings)
  @targets.truncate(end.crossings)
  @runs.push(Run { turn, level, start, end })
}

pub fn Tree.runs_from(self, level: Size) -> [Run] {
  @runs[@levels[level].first_run..(@levels.get(level + 1)?.first_run else @runs.size)]
}

pub fn Tree.distance(self, shape: Size) -> Size {
  @levels.partition_point(level => level.first <= shape) - 1
}

// Returns the turns of a shortest route from a shape back to the start. Where there's a choice, it
// takes the turn that was described first.
pub fn Tree.route_back(self, tables: [TurnTable], from: Size) -> List<Size> {
  var route = List<Size>(), shape = from
  while shape > 0 {
    run = @runs[@runs.partition_point(run => run.end.shapes <= shape)]
    route.push(tables[run.turn].reverse)
    shape = @levels[run.level].first + @parents[shape]
  }

  route
}

// Returns the bonds of a shape, given those of the start.
pub fn Tree.bonds_of(self, tables: [TurnTable], start: [u64], shape: Size) -> Mask {
  var bonds = start.list()
  for back in reverse @route_back(tables, shape) {
    bonds = tables[tables[back].reverse].moved(bonds) else panic("a link's turn is permitted")
  }

  bonds
}

// Returns a shortest route from the start to any of these shapes of the last level, and the one
// that it ends at. Where there's a choice, it takes the turn that was described first.
pub fn Tree.route_out(self, ends: [Size]) -> (List<Size>, Size) {
  // For each shape that leads to one of the ends, its first turn that does, and the next shape.
  var steps = Map<Size, (Size, Size)>(), leads_there = List.filled(@shape_count(), false)
  for end in ends { leads_there[end] = true }
  for run in reverse @runs {
    level = @levels[run.level]
    @each_link(run, (source, target) => {
      if leads_there[target] and target >= level.first + level.size {
        leads_there[source] = true
        edit step = steps.get_or_insert(source, (run.turn, target))
        step = min(step, (run.turn, target))
      }
    })
  }

  var route = List<Size>(), shape: Size = 0
  while steps.get(shape) is some((turn, next)) {
    route.push(turn)
    shape = next
  }

  (route, shape)
}

// Visits each of a run's links, with the numbers of its two shapes.
fn Tree.each_link(self, run: Run, visit: fn(Size, Size)) {
  first = @levels[run.level].first
  for shape in run.start.shapes..run.end.shapes { visit(first + @parents[shape], shape) }
  for i in run.start.crossings..run.end.crossings {
    visit(first + @sources[i], first + @targets[i])
  }
}

// Returns how far the farthest shape is from each of these. It spreads out from 64 of them at once,
// with a bit for each, and goes over every link for each turn of that distance.
pub fn Tree.farthest_from(self, starts: [Size]) -> List<Size> {
  var links = List<(u32, u32)>(), farthest = List<Size>.filled(starts.size, 0)
  for run in @runs {
    @each_link(run, (source, target) => links.push((u32(source), u32(target))))
  }

  for first in 0..starts.size by 64 {
    var reached = List.filled(@shape_count(), u64(0))
    for bit, start in starts[first..].first_items(64) { reached[start] |= u64(1) << bit }
    var next = copy reached
    loop {
      for (a, b) in links {
        next[a] |= reached[b]
        next[b] |= reached[a]
      }

      var spreading: u64 = 0
      for shape, edit bits in reached { spreading |= replace(edit bits, next[shape]) ^ next[shape] }
      if spreading == 0 { break }
      mask.each_seam([spreading], bit => { farthest[first + bit] += 1 })
    }
  }

  farthest
}
