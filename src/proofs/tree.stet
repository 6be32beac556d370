// How a tree's lists stand for its search.
part of tree

// Each level has the shapes at its distance, and starts where the one before it ends.
pub spec fn are_levels_of(levels: [Level], found: Search) -> Bool {
  opaque
  found.distances.size == found.shapes.size and every number, level in levels {
    level.first + level.size
        == (if number + 1 < levels.size { levels[number + 1].first } else { found.end })
      and level.first + level.size <= found.end
      and every shape, distance in found.distances {
        (distance < number) == (shape < level.first)
          and (distance <= number) == (shape < level.first + level.size)
      }
  }
}

// The runs are in the order of their levels, and each one's new shapes come after the last one's.
pub spec fn are_laid_out(
  runs: [Run],
  levels: [Level],
  shape_count: Int,
  crossing_count: Int,
) -> Bool {
  opaque
  shapes_before(runs, runs.size) == shape_count
    and (every level in levels { level.first_run <= runs.size })
    and every r, run in runs {
      run.level < levels.size
        and shapes_before(runs, r) == run.start.shapes
        and run.start.shapes <= run.end.shapes <= shape_count
        and run.start.crossings <= run.end.crossings <= crossing_count
        and every number, level in levels { (level.first_run <= r) == (number <= run.level) }
    }
}

pub spec fn shapes_before(runs: [Run], count: Int) -> Int {
  if 0 < count <= runs.size { runs[count - 1].end.shapes } else { 1 }
}

// Every link of every run is a permitted turn from the run's level, and a parent is a level nearer.
pub spec fn are_real(
  runs: [Run],
  levels: [Level],
  parents: [u32],
  sources: [u32],
  targets: [u32],
  found: Search,
  tables: [TurnTable],
) -> Bool {
  opaque
  every run in runs {
    is_real_run(run, levels, parents, sources, targets, found, tables)
  }
}

pub spec fn is_real_run(
  run: Run,
  levels: [Level],
  parents: [u32],
  sources: [u32],
  targets: [u32],
  found: Search,
  tables: [TurnTable],
) -> Bool {
  run.level < levels.size
    and (every shape in run.start.shapes..run.end.shapes {
      shape < parents.size
        and is_step(
          found,
          tables,
          run,
          levels[run.level],
          levels[run.level].first + parents[shape],
          shape,
        )
        and shape >= levels[run.level].first + levels[run.level].size
    })
    and every i in run.start.crossings..run.end.crossings {
      i < sources.size
        and i < targets.size
        and is_step(
          found,
          tables,
          run,
          levels[run.level],
          levels[run.level].first + sources[i],
          levels[run.level].first + targets[i],
        )
    }
}

pub spec fn is_step(
  found: Search,
  tables: [TurnTable],
  run: Run,
  level: Level,
  from: Int,
  to: Int,
) -> Bool {
  found.is_real(tables, Link { from, turn: run.turn, to })
    and found.distances.get(from) == run.level
    and found.distances.get(to) == run.level + Int(to >= level.first + level.size)
}

pub spec fn is_kept(
  runs: [Run],
  levels: [Level],
  parents: [u32],
  sources: [u32],
  targets: [u32],
  from: Int,
  turn: Int,
  to: Int,
) -> Bool {
  opaque
  any run in runs {
    run.turn == turn
      and run.level < levels.size
      and is_in_run(run, levels[run.level].first, parents, sources, targets, from, to)
  }
}

pub spec fn is_in_run(
  run: Run,
  first: Int,
  parents: [u32],
  sources: [u32],
  targets: [u32],
  from: Int,
  to: Int,
) -> Bool {
  (run.start.shapes <= to < run.end.shapes and to < parents.size and first + parents[to] == from)
    or any i in run.start.crossings..run.end.crossings {
      i < sources.size
        and i < targets.size
        and first + sources[i] == from
        and first + targets[i] == to
    }
}

// The targets have each of the numbers `first..end` once, in order, and none above those.
spec fn are_in_order(targets: [u32], first: Int, end: Int) -> Bool {
  opaque
  first <= end
    and (every n in first..end {
      any target in targets { target == n }
    })
    and every i, target in targets {
      target < end and (target < first or every j in 0..i { targets[j] < target })
    }
}

// It has one more run, which has just these links.
spec fn Tree.has_added(self, before: Tree, turn: Int, sources: [u32], targets: [u32]) -> Bool {
  some(run) = @runs.last() else return false
  first = before.levels[before.levels.size - 1].first
  @levels == before.levels
    and @has_idle_turns == before.has_idle_turns
    and @parents.size == @search.shapes.size
    and @runs.size == before.runs.size + 1
    and (run.turn, run.level) == (turn, @levels.size - 1)
    and (run.start.shapes, run.end.shapes) == (before.parents.size, @parents.size)
    and (run.start.crossings, run.end.crossings) == (before.sources.size, @sources.size)
    and (before.sources.size != before.targets.size
      or (@sources.size == @targets.size and starts_with(@targets, before.targets)))
    and (every r, earlier in before.runs { @runs[r] == earlier })
    and starts_with(@parents, before.parents)
    and starts_with(@sources, before.sources)
    and sources.size == targets.size
    and (every shape in run.start.shapes..run.end.shapes {
      any j, target in targets { first + target == shape and sources[j] == @parents[shape] }
    })
    and (every i in run.start.crossings..run.end.crossings {
      any j, target in targets { @targets.get(i) == target and sources[j] == @sources[i] }
    })
    and every j, target in targets {
      is_in_run(run, first, @parents, @sources, @targets, first + sources[j], first + target)
    }
}

spec fn starts_with(longer: [u32], shorter: [u32]) -> Bool {
  shorter.size <= longer.size and every i, number in shorter { longer[i] == number }
}

proof fn new_shapes_come_in_order(
  tree: Tree,
  found: Search,
  tables: [TurnTable],
  turn: Int,
  sources: [u32],
  targets: [u32],
) {
  require found.is_sound(tables), found.extends(tree.search, turn, sources, targets)
  claim are_in_order(
    targets,
    tree.search.shapes.size - found.first,
    found.shapes.size - found.first,
  )

  prove every n in tree.search.shapes.size - found.first..found.shapes.size - found.first {
    any target in targets { target == n }
  } by {
    prove found.distances[found.first + n] == found.distance + 1
  }
}

// The search has the same shapes and distances as an earlier one, and maybe more at the next level.
spec fn has_grown_from(found: Search, before: Search) -> Bool {
  (found.first, found.end, found.distance) == (before.first, before.end, before.distance)
    and before.shapes.size <= found.shapes.size
    and before.distances.size == before.shapes.size
    and found.distances.size == found.shapes.size
    and every n in 0..before.shapes.size {
      found.shapes[n] == before.shapes[n] and found.distances[n] == before.distances[n]
    }
}

// Any run of permitted turns from the last level can be added, and no link is lost.
proof fn Tree.takes_real_run(
  self,
  before: Tree,
  tables: [TurnTable],
  turn: Int,
  sources: [u32],
  targets: [u32],
) {
  require before.is_sound(tables), @search.is_sound(tables), has_grown_from(@search, before.search)
  require @has_added(before, turn, sources, targets)
  require every i, source in sources {
    @search.first + source < @search.end and @search.is_real(tables, Link {
      from: @search.first + source,
      turn,
      to: @search.first + targets[i],
    })
  }

  claim are_levels_of(@levels, @search)

  claim are_laid_out(@runs, @levels, @parents.size, @sources.size)

  claim are_real(@runs, @levels, @parents, @sources, @targets, @search, tables) by {
    unfold are_real(
      before.runs, before.levels, before.parents, before.sources, before.targets, before.search,
      tables,
    )
    prove every i, source in sources {
      is_step(
        @search,
        tables,
        @runs[@runs.size - 1],
        @levels[@levels.size - 1],
        @search.first + source,
        @search.first + targets[i],
      )
    }
  }
}

proof fn Tree.keeps_links(self, before: Tree, turn: Int, sources: [u32], targets: [u32]) {
  require @has_added(before, turn, sources, targets), before.sources.size == before.targets.size

  spec first = @levels[@levels.size - 1].first
  claim every i, source in sources { @has_link(first + source, turn, first + targets[i]) }

  claim every link: Link {
    if before.has_link(link.from, link.turn, link.to) { @has_link(link.from, link.turn, link.to) }
  }

  claim every shape in 0..before.parents.size {
    every idle: Size {
      if before.has_link(shape, idle, shape) { @has_link(shape, idle, shape) }
    }
  }
}

proof fn Tree.run_keeps_sound(
  self,
  before: Tree,
  tables: [TurnTable],
  turn: Int,
  sources: [u32],
  targets: [u32],
) {
  require before.is_sound(tables),
    before.has_idle_links(tables, before.search.first),
    tables.size <= 1 << 48
  require @search.is_sound(tables), @search.extends(before.search, turn, sources, targets)
  require @has_added(before, turn, sources, targets)
  claim @is_sound(tables) and @has_idle_links(tables, @search.first)

  @takes_real_run(before, tables, turn, sources, targets)
  @keeps_links(before, turn, sources, targets)
}

// These are the shapes of one batch of the level that a turn is idle at.
proof fn idle_shapes_are_listed(
  found: Search,
  tables: [TurnTable],
  turn: Int,
  batches: [Permitting],
  number: Int,
  shapes: [u32],
  count: Int,
) {
  require found.is_sound(tables),
    0 <= turn < tables.size,
    0 <= number < batches.size,
    0 <= count <= shapes.size
  require wavefront.is_test_of(
    batches,
    tables[turn],
    found.shapes[found.first..found.end],
    found.end - found.first,
  )

  spec first = number * batch.capacity

  require every i in 0..count { mask.holds(batches[number].idle, shapes[i] - first) }
  require every place in 0..batch.capacity {
    not mask.holds(batches[number].idle, place) or batch.is_listed(shapes, 0, count, first + place)
  }

  claim are_idle(found, tables, turn, shapes[..count])
  claim every shape in found.first + first..min(found.first + first + batch.capacity, found.end) {
    not found.is_idle(tables, shape, turn)
      or any position in shapes[..count] { found.first + position == shape }
  }
}

spec fn are_idle(found: Search, tables: [TurnTable], turn: Int, positions: [u32]) -> Bool {
  every position in positions {
    found.first + position < found.end and found.is_idle(tables, found.first + position, turn)
  }
}

proof fn Tree.idle_run_keeps_sound(
  self,
  before: Tree,
  tables: [TurnTable],
  turn: Int,
  positions: [u32],
) {
  require before.is_sound(tables),
    @search == before.search,
    are_idle(@search, tables, turn, positions)
  require @has_added(before, turn, positions, positions)
  claim @is_sound(tables)
  claim every position in positions {
    @has_link(@search.first + position, turn, @search.first + position)
  }

  claim every shape in 0..@parents.size {
    every idle: Size {
      if before.has_link(shape, idle, shape) { @has_link(shape, idle, shape) }
    }
  }

  prove every position in positions {
    tables[turn].after(@search.shapes[@search.first + position])
      == @search.shapes[@search.first + position]
  } by {
    turn_table.idle_turn_changes_nothing(tables, turn, @search.shapes[@search.first + position])
  }

  @keeps_links(before, turn, positions, positions)
}

proof fn Tree.level_keeps_sound(self, before: Tree, tables: [TurnTable]) {
  require before.is_sound(tables), before.has_idle_links(tables, before.search.end)
  require @search == before.search.next_level(), @search.is_sound(tables)
  require @parents == before.parents,
    @sources == before.sources,
    @targets == before.targets,
    @runs == before.runs,
    @has_idle_turns == before.has_idle_turns
  require @levels.size == before.levels.size + 1,
    every number, level in before.levels { @levels[number] == level }

  spec last = @levels[@levels.size - 1]

  require last.first == @search.first,
    last.first + last.size == @search.end,
    last.first_run == @runs.size

  claim @is_sound(tables) and @has_idle_links(tables, @search.first)

  prove are_levels_of(@levels, @search) by { @search.distances_are_right(tables) }

  prove are_laid_out(@runs, @levels, @parents.size, @sources.size)

  prove are_real(@runs, @levels, @parents, @sources, @targets, @search, tables)

  prove every turn in 0..tables.size {
    every shape in 0..@search.first {
      if before.has_link(shape, turn, shape) { @has_link(shape, turn, shape) }
    }
  }
}

pub proof fn Tree.run_is_real(self, tables: [TurnTable], run: Run) {
  require @is_sound(tables), @runs.has(run)
  claim is_real_run(run, @levels, @parents, @sources, @targets, @search, tables)
}

// The run that first ends past a shape is the one that found it.
proof fn Tree.parent_is_nearer(self, tables: [TurnTable], number: Int, shape: Int) {
  require @is_sound(tables), 0 <= number < @runs.size, 0 < shape < @parents.size

  spec run = @runs[number]

  require shape < run.end.shapes, number == 0 or @runs[number - 1].end.shapes <= shape

  claim run.level < @levels.size
  spec parent = @levels[run.level].first + @parents[shape]
  claim @search.is_real(tables, Link { from: parent, turn: run.turn, to: shape })
  claim @search.distances[parent] + 1 == @search.distances[shape]

  @run_is_real(tables, run)
}

// Each step is a permitted turn that leads a level further out.
spec fn are_steps_out(steps: Map<Size, (Size, Size)>, found: Search, tables: [TurnTable]) -> Bool {
  found.distances.size == found.shapes.size and every shape, step in steps {
    found.is_real(tables, Link { from: shape, turn: step.0, to: step.1 })
      and found.distances[step.1] == found.distances[shape] + 1
  }
}

pub spec fn Tree.first_run_of(self, level: Int) -> Int {
  if 0 <= level < @levels.size { @levels[level].first_run } else { @runs.size }
}

pub spec fn Tree.first_shape_of(self, level: Int) -> Int {
  if 0 <= level < @levels.size { @levels[level].first } else { @search.end }
}

pub spec fn Tree.first_shape_from(self, run: Int) -> Int { shapes_before(@runs, run) }

pub proof fn Tree.level_is_laid_out(self, tables: [TurnTable], number: Int) {
  require @is_sound(tables), 0 <= number < @levels.size
  claim @first_shape_of(number + 1) == @levels[number].first + @levels[number].size
  claim @first_run_of(number + 1) <= @runs.size
  claim every r in @first_run_of(number)..@first_run_of(number + 1) {
    @runs[r].level == number and @runs[r].start.shapes == @first_shape_from(r)
  }
}

// The shape that a permitted turn leads to. A whole tree has that link, in one direction at least.
pub spec fn Tree.neighbor(self, tables: [TurnTable], shape: Int, turn: Int) -> Int {
  opaque

  require @is_whole(tables, @search.start()),
    0 <= shape < @search.shapes.size,
    0 <= turn < tables.size
  require tables[turn].allows(@search.shapes[shape])
  claim @search.is_real(tables, Link { from: shape, turn, to: result })
  claim @has_link(shape, turn, result) or @has_link(result, tables[turn].reverse, shape)

  back = tables[turn].reverse
  if tables[turn].ignores(@search.shapes[shape]) {
    proof turn_table.idle_turn_changes_nothing(tables, turn, @search.shapes[shape])
    proof turn_table.reverse_tests_alike(tables, turn, @search.shapes[shape])
    prove @search.is_idle(tables, shape, min(turn, back))
    return shape
  }

  proof @search.links_are_real(tables)
  prove @search.has_followed(tables, shape, turn)
  if @search.links.first_where(link => link.to == shape and link.turn == back) is some(link) {
    proof reach.link_leads_back(tables, @search.shapes[link.from], back, @search.shapes[shape])
    return link.from
  }

  @search.links.first_where(link => link.from == shape and link.turn == turn)?.to else shape
}
