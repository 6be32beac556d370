// Why the numbering comes to every shape once, though it leaves out reverse turns and forgets
// shapes.
part of numbering

// The shapes are all different, and each can be reached from the first.
spec fn are_found(tables: [TurnTable], shapes: [List<u64>]) -> Bool {
  opaque

  claim if result {
    shapes.size > 0
      and are_reversible(tables, shapes[0].size)
      and every shape in shapes { shape.size == shapes[0].size }
  }

  shapes.size > 0
    and are_reversible(tables, shapes[0].size)
    and reach.are_different(shapes)
    and every shape in shapes {
      shape.size == shapes[0].size and reach.can_reach(tables, shapes[0], shape)
    }
}

spec fn moves(tables: [TurnTable], turn: Int, shape: [u64]) -> Bool {
  0 <= turn < tables.size and tables[turn].allows(shape) and not tables[turn].ignores(shape)
}

// Wherever a turn moves one of the shapes `from..to`, it leads to one that's numbered below
// `bound`.
spec fn leads_below(
  tables: [TurnTable],
  turn: Int,
  shapes: [List<u64>],
  from: Int,
  to: Int,
  bound: Int,
) -> Bool {
  opaque
  0 <= from and to <= shapes.size and bound <= shapes.size and every n in from..to {
    if moves(tables, turn, shapes[n]) {
      any k in 0..bound { shapes[k] == tables[turn].after(shapes[n]) }
    }
  }
}

// So does every turn that comes before its reverse, from all the shapes below `to`.
spec fn all_lead_below(tables: [TurnTable], shapes: [List<u64>], to: Int, bound: Int) -> Bool {
  every turn, table in tables {
    table.reverse < turn or leads_below(tables, turn, shapes, 0, to, bound)
  }
}

spec fn are_generations(
  tables: [TurnTable],
  shapes: [List<u64>],
  starts: [Size],
  done: Int,
) -> Bool {
  opaque

  claim if result { starts.size >= 2 and 0 <= done <= shapes.size }

  starts.size >= 2
    and starts[starts.size - 2] <= done <= shapes.size
    and (every h, start in starts {
      start <= shapes.size and every g in 0..h { starts[g] <= start }
    })
    and all_lead_below(tables, shapes, done, shapes.size)
    and every g in 1..starts.size { all_lead_below(tables, shapes, starts[g - 1], starts[g]) }
}

spec fn may_forget(starts: [Size], period: Size?, oldest: Int) -> Bool {
  oldest == 0
    or (period is some(repeats)
      and repeats < starts.size
      and oldest <= starts[starts.size - 1 - repeats])
}

// No shape from `done` on leads to one that's forgotten.
spec fn are_behind(tables: [TurnTable], shapes: [List<u64>], oldest: Int, done: Int) -> Bool {
  opaque
  0 <= oldest <= done <= shapes.size and every turn, table in tables {
    every n in done..shapes.size {
      every k in 0..oldest {
        table.reverse < turn or not reach.is_link(tables, shapes[n], turn, shapes[k])
      }
    }
  }
}

// The work on one batch, which has the shapes `done..end` of those that were known when it began.
spec data Round { known: List<List<u64>>, oldest: Int, done: Int, end: Int }

// One turn of a round: the positions that it's made at, what it makes, and where those were put.
spec data Run { turn: Size, sources: Numbers, moved: Batch, targets: Numbers }

// A batch has what a turn makes of those of the round's shapes that it moves.
spec fn Round.has_turned(
  self,
  tables: [TurnTable],
  turn: Int,
  sources: [u32],
  moved: Batch,
) -> Bool {
  opaque
  0 <= @done
    and @end <= @known.size
    and batch.is_rising(sources, 0, moved.size)
    and (every i in 0..moved.size {
      @done <= @oldest + sources[i] < @end
        and reach.is_link(tables, @known[@oldest + sources[i]], turn, moved.at(i))
    })
    and every n in @done..@end {
      not moves(tables, turn, @known[n]) or batch.is_listed(sources, 0, moved.size, n - @oldest)
    }
}

// The shapes, and any graph, have all that these turns make in the round.
spec fn Round.has_added(
  self,
  tables: [TurnTable],
  made: [Size],
  shapes: [List<u64>],
  links: Graph?,
) -> Bool {
  @has_found(tables, made, shapes) and is_drawn(links, tables, shapes, @done, @end, made)
}

spec fn Round.has_found(self, tables: [TurnTable], made: [Size], shapes: [List<u64>]) -> Bool {
  @done <= @end <= @known.size
    and @known.is_prefix_of(shapes)
    and are_found(tables, shapes)
    and every turn in made { leads_below(tables, turn, shapes, @done, @end, shapes.size) }
}

proof fn first_shape_is_found(tables: [TurnTable], shapes: [List<u64>]) {
  require shapes.size == 1, are_reversible(tables, shapes[0].size)
  claim are_found(tables, shapes) and are_generations(tables, shapes, [0, 1], 0)
}

proof fn still_leads_below(
  tables: [TurnTable],
  turn: Int,
  earlier: [List<u64>],
  shapes: [List<u64>],
  from: Int,
  to: Int,
  bound: Int,
  higher: Int,
) {
  require earlier.is_prefix_of(shapes), bound <= higher <= shapes.size
  claim if leads_below(tables, turn, earlier, from, to, bound) {
    leads_below(tables, turn, shapes, from, to, higher)
  }
}

proof fn next_generation(
  tables: [TurnTable],
  shapes: [List<u64>],
  starts: [Size],
  done: Int,
  period: Size?,
  oldest: Int,
) {
  require are_generations(tables, shapes, starts, done),
    starts[starts.size - 1] <= done,
    may_forget(starts, period, oldest),
    shapes.size <= 1 << 32
  claim are_generations(tables, shapes, starts + [shapes.size], done)
    and may_forget(starts + [shapes.size], period, oldest)
}

// Each repeat of a turn gets at most one generation further. If a shape leads to one of generation
// `g - 1` or before, so many more repeats lead to one that's numbered below `starts[g + count]`.
proof fn repeats_stay_near(
  tables: [TurnTable],
  shapes: [List<u64>],
  starts: [Size],
  done: Int,
  turn: Int,
  bonds: [u64],
  k: Int,
  g: Int,
  count: Int,
) {
  require are_found(tables, shapes), are_generations(tables, shapes, starts, done)
  require 0 <= g, 0 <= count, g + count < starts.size, 0 <= k < starts[g], k < shapes.size
  require bonds.size == shapes[0].size,
    reach.is_link(tables, bonds, turn, shapes[k]),
    turn <= tables[turn].reverse

  spec last = reach.repeated(tables[turn], bonds, count + 1)
  claim tables[turn].allows(last)
    and starts[g + count] <= shapes.size
    and any n in 0..starts[g + count] { shapes[n] == last }

  decreases count

  previous = reach.repeated(tables[turn], bonds, count)
  if count > 0 {
    repeats_stay_near(tables, shapes, starts, done, turn, bonds, k, g, count - 1)
    unfold leads_below(tables, turn, shapes, 0, starts[g + count - 1], starts[g + count])
    if tables[turn].ignores(previous) {
      turn_table.idle_turn_changes_nothing(tables, turn, previous)
    }
  }

  reach.link_leads_back(tables, previous, turn, last)
  turn_table.reverse_tests_alike(tables, turn, last)
}

proof fn forgotten_shapes_stay_behind(
  tables: [TurnTable],
  shapes: [List<u64>],
  starts: [Size],
  done: Int,
  period: Size?,
  oldest: Size,
) {
  require are_found(tables, shapes), are_generations(tables, shapes, starts, done)
  require suits(tables, shapes[0].size, period), may_forget(starts, period, oldest)
  claim oldest <= done and are_behind(tables, shapes, oldest, done)

  if oldest > 0 and period is some(repeats) {
    prove every turn, table in tables {
      every n in done..shapes.size {
        every k in 0..oldest {
          table.reverse < turn or not reach.is_link(tables, shapes[n], turn, shapes[k])
        }
      }
    } by {
      prove every count in 1..repeats + 1 {
        not reach.comes_around(table, shapes[0].size, count)
      } by {
        repeats_stay_near(
          tables,
          shapes,
          starts,
          done,
          turn,
          shapes[n],
          k,
          starts.size - 1 - repeats,
          count - 1,
        )
      }
    }
  }
}

proof fn Round.adds_nothing(
  self,
  tables: [TurnTable],
  made: [Size],
  turn: Size,
  sources: [u32],
  moved: Batch,
  shapes: [List<u64>],
  links: Graph?,
) {
  require @has_added(tables, made, shapes, links),
    @has_turned(tables, turn, sources, moved),
    moved.size == 0
  claim @has_added(tables, made + [turn], shapes, links)
}

proof fn Round.finds_shapes(
  self,
  tables: [TurnTable],
  made: [Size],
  run: Run,
  before: ShapeSet,
  after: ShapeSet,
  links: Graph?,
) {
  require @has_added(tables, made, before.all, links),
    before.oldest == @oldest,
    are_behind(tables, @known, @oldest, @done)
  require run.turn < tables.size, run.turn <= tables[run.turn].reverse
  require @has_turned(tables, run.turn, run.sources, run.moved),
    after.has_added(before, run.moved, run.targets)
  claim before.all.is_prefix_of(after.all) and @has_found(tables, made + [run.turn], after.all)
  claim if links is some(drawn) and @oldest == 0 {
    drawn.is_draft(tables, after.all) and every i in 0..run.moved.size {
      graph.are_linked(tables, after.all, run.sources[i], run.turn, run.targets[i])
    }
  }

  @new_shapes_differ(tables, run, before, after)
  prove every turn in made {
    leads_below(tables, turn, after.all, @done, @end, after.size)
  } by {
    still_leads_below(tables, turn, before.all, after.all, @done, @end, before.size, after.size)
  }
}

// Different shapes are still different after a turn, and none of them is one that's forgotten.
proof fn Round.new_shapes_differ(
  self,
  tables: [TurnTable],
  run: Run,
  before: ShapeSet,
  after: ShapeSet,
) {
  require are_found(tables, before.all),
    @known.is_prefix_of(before.all),
    before.oldest == @oldest,
    are_behind(tables, @known, @oldest, @done)
  require run.turn < tables.size, run.turn <= tables[run.turn].reverse
  require @has_turned(tables, run.turn, run.sources, run.moved),
    after.has_added(before, run.moved, run.targets)
  claim before.all.is_prefix_of(after.all) and are_found(tables, after.all)
  claim leads_below(tables, run.turn, after.all, @done, @end, after.size)

  Run { turn, sources, moved, targets } = run
  prove every i in 0..moved.size {
    moved.at(i).size == before.width
      and reach.can_reach(tables, before.all[0], moved.at(i))
      and reach.is_link(tables, moved.at(i), tables[turn].reverse, @known[@oldest + sources[i]])
  } by {
    reach.reach_goes_on(tables, before.all[0], @known[@oldest + sources[i]], turn, moved.at(i))
    reach.link_leads_back(tables, @known[@oldest + sources[i]], turn, moved.at(i))
  }

  prove every j in before.size..after.size {
    every i in 0..j { after.all[i] != after.all[j] }
  } by {
    if i >= before.size {
      a = targets[..moved.size].find_where(target => @oldest + target == i) else 0
      prove a < moved.size and @oldest + targets[a] == i
    } else if i < @oldest {}
  }
}

proof fn Round.is_done(
  self,
  tables: [TurnTable],
  made: [Size],
  shapes: [List<u64>],
  links: Graph?,
  starts: [Size],
) {
  require @has_added(tables, made, shapes, links), are_generations(tables, @known, starts, @done)
  require every turn, table in tables {
    table.reverse < turn or any other in made { other == turn }
  }

  claim are_generations(tables, shapes, starts, @end)
    and is_drawn(links, tables, shapes, @end, @end, [])

  batch_is_done(tables, @known, shapes, starts, @done, @end)
}

proof fn batch_is_done(
  tables: [TurnTable],
  known: [List<u64>],
  shapes: [List<u64>],
  starts: [Size],
  done: Int,
  end: Int,
) {
  require are_generations(tables, known, starts, done),
    known.is_prefix_of(shapes),
    done <= end <= known.size
  require every turn, table in tables {
    table.reverse < turn or leads_below(tables, turn, shapes, done, end, shapes.size)
  }

  claim are_generations(tables, shapes, starts, end)

  unfold are_generations(tables, known, starts, done)
  unfold are_generations(tables, shapes, starts, end)
  prove every turn, table in tables {
    table.reverse < turn or leads_below(tables, turn, shapes, 0, end, shapes.size)
  }
}

spec fn after_trying(table: TurnTable, shape: [u64]) -> [u64] {
  if table.allows(shape) { table.after(shape) } else { shape }
}

spec fn is_closed(table: TurnTable, shapes: [List<u64>]) -> Bool {
  every shape in shapes {
    any other in shapes { other == after_trying(table, shape) }
  }
}

// A turn takes different shapes to different ones. So if it never leaves a list of them, it comes
// to each, and its reverse never leaves the list either.
proof fn reverse_is_closed(tables: [TurnTable], shapes: [List<u64>], turn: Int) {
  require are_found(tables, shapes), 0 <= turn < tables.size, is_closed(tables[turn], shapes)
  claim is_closed(tables[tables[turn].reverse], shapes)

  (table, back) = (tables[turn], tables[tables[turn].reverse])
  prove every shape in shapes { after_trying(back, after_trying(table, shape)) == shape } by {
    turn_table.reverse_tests_alike(tables, turn, shape)
    if table.allows(shape) { turn_table.reverse_undoes_turn(tables, turn, shape) }
  }

  pigeonhole(shapes, shape => after_trying(table, shape), shapes.map(shape => shape[..]))
}

proof fn route_stays_inside(tables: [TurnTable], shapes: [List<u64>], from: [u64], route: [Size]) {
  require every table in tables { is_closed(table, shapes) }
  require (any shape in shapes { shape == from }), reach.is_permitted(tables, from, route)
  claim any shape in shapes { shape == reach.end_of(tables, from, route) }
  decreases route.size

  if route.first() is some(turn) {
    route_stays_inside(tables, shapes, tables[turn].after(from), route[1..])
  }
}

proof fn closed_shapes_are_atlas(
  tables: [TurnTable],
  shapes: [List<u64>],
  starts: [Size],
  done: Int,
) {
  require are_found(tables, shapes),
    are_generations(tables, shapes, starts, done),
    done >= shapes.size
  claim reach.is_atlas(tables, shapes[0], shapes)
  claim every table in tables { is_closed(table, shapes) }

  prove every turn, table in tables {
    every shape in shapes {
      table.reverse < turn or any other in shapes { other == after_trying(table, shape) }
    }
  } by {
    unfold leads_below(tables, turn, shapes, 0, done, shapes.size)
    if table.ignores(shape) { turn_table.idle_turn_changes_nothing(tables, turn, shape) }
  }

  prove every turn, table in tables { is_closed(table, shapes) } by {
    if table.reverse < turn { reverse_is_closed(tables, shapes, table.reverse) }
  }

  prove every route: List<Size> {
    if reach.is_permitted(tables, shapes[0], route) {
      any shape in shapes { shape == reach.end_of(tables, shapes[0], route) }
    }
  } by {
    route_stays_inside(tables, shapes, shapes[0], route)
  }
}

// If there's a graph, it has the links that each turn before its reverse makes from the shapes
// below `done`, and those that the turns in `made` make from the shapes below `end`.
spec fn is_drawn(
  links: Graph?,
  tables: [TurnTable],
  shapes: [List<u64>],
  done: Int,
  end: Int,
  made: [Size],
) -> Bool {
  opaque
  some(drawn) = links else return true
  drawn.shape_count == shapes.size
    and drawn.is_draft(tables, shapes)
    and every turn, table in tables {
      every n, shape in shapes {
        if turn <= table.reverse
            and moves(tables, turn, shape)
            and (n < done or (n < end and any other in made { other == turn })) {
          any k in 0..shapes.size { drawn.has_both_ways(tables, shapes, n, turn, k) }
        }
      }
    }
}

proof fn start_drawing(
  links: Graph?,
  tables: [TurnTable],
  shapes: [List<u64>],
  done: Int,
  end: Int,
) {
  require is_drawn(links, tables, shapes, done, done, [])
  claim is_drawn(links, tables, shapes, done, end, [])
}

proof fn Round.draws_run(
  self,
  tables: [TurnTable],
  made: [Size],
  run: Run,
  earlier: [List<u64>],
  shapes: [List<u64>],
  undrawn: Graph?,
  links: Graph?,
) {
  require @has_added(tables, made, earlier, undrawn), earlier.is_prefix_of(shapes)
  require @has_turned(tables, run.turn, run.sources, run.moved)
  require if links is some(drawn) {
    @oldest == 0
      and undrawn is some(before)
      and drawn.keeps_links_of(before, tables, shapes)
      and drawn.is_draft(tables, shapes)
      and drawn.shape_count == shapes.size
      and every i in 0..run.moved.size {
        drawn.has_both_ways(tables, shapes, run.sources[i], run.turn, run.targets[i])
      }
  }

  claim is_drawn(links, tables, shapes, @done, @end, made + [run.turn])

  unfold @has_turned(tables, run.turn, run.sources, run.moved)
  unfold is_drawn(undrawn, tables, earlier, @done, @end, made)
  unfold is_drawn(links, tables, shapes, @done, @end, made + [run.turn])
}

proof fn drawing_is_map(drawn: Graph, tables: [TurnTable], shapes: [List<u64>], done: Int) {
  require are_found(tables, shapes), every table in tables { is_closed(table, shapes) }
  require is_drawn(drawn, tables, shapes, done, done, []), done >= shapes.size
  claim drawn.is_map_of(tables, shapes) and drawn.is_reversible()

  prove every n, shape in shapes {
    every turn, table in tables {
      if table.allows(shape) { drawn.has_link(tables, shapes, n, turn) }
    }
  } by {
    next = table.after(shape)
    reach.link_leads_back(tables, shape, turn, next)
    if table.ignores(shape) {
      turn_table.idle_turn_changes_nothing(tables, turn, shape)
    } else if table.reverse < turn {
      k = shapes.find(next) else 0
      prove shapes[k] == next
      if tables[table.reverse].ignores(next) {
        turn_table.idle_turn_changes_nothing(tables, table.reverse, next)
      } else {
        prove any other in 0..shapes.size {
          drawn.has_both_ways(tables, shapes, k, table.reverse, other)
        }
      }
    }
  }

  drawn.map_is_reversible(tables, shapes, shapes[0].size)
}
