// What a search that goes level by level has found so far, with nothing forgotten. Only claims and
// proofs use this. A wavefront and its tree each keep just a part of it.
import ./reach { is_distance, is_link, is_within }
import ./turn_table { TurnTable, are_reversible }

// A turn that has been made, with the numbers of its two shapes.
pub spec data Link { from: Int, turn: Int, to: Int }

// Shape 0 is the start. The shapes `first..end` are the level at `distance`, and any after those
// are of the next.
pub spec data Search {
  shapes: List<List<u64>>,
  distances: List<Int>,
  links: List<Link>,
  first: Int,
  end: Int,
  distance: Int,
}

pub spec fn Search.new(start: [u64]) -> Search {
  Search { shapes: [start], distances: [0], links: [], first: 0, end: 1, distance: 0 }
}

pub spec fn Search.start(self) -> [u64] { @shapes.first() else [] }

// No shape has two numbers, each distance is right, each link is a permitted turn, and no turn has
// been missed at an earlier level.
pub spec fn Search.is_sound(self, tables: [TurnTable]) -> Bool {
  opaque

  claim if result {
    0 <= @first < @end <= @shapes.size
      and @distances.size == @shapes.size
      and @distance >= 0
      and are_reversible(tables, @start().size)
      and every shape in @shapes { shape.size == @start().size }
  }

  0 <= @first < @end <= @shapes.size
    and @distances.size == @shapes.size
    and @distance >= 0
    and are_reversible(tables, @start().size)
    and (every shape in @shapes { shape.size == @start().size })
    and reach.are_different(@shapes)
    and (every n, shape in @shapes { is_distance(tables, shape, @start(), @distances[n]) })
    and (every n, distance in @distances {
      (n < @first) == (distance < @distance)
        and (n < @end) == (distance <= @distance)
        and distance <= @distance + 1
    })
    and (every link in @links {
      @is_real(tables, link) and link.from < @end and (link.from < @first or link.to >= @first)
    })
    and @has_followed_all(tables, @first)
}

pub spec fn Search.is_real(self, tables: [TurnTable], link: Link) -> Bool {
  0 <= link.from < @shapes.size
    and 0 <= link.to < @shapes.size
    and is_link(tables, @shapes[link.from], link.turn, @shapes[link.to])
}

// Whether a turn is permitted at a shape, and disturbs a bond.
pub spec fn Search.moves(self, tables: [TurnTable], shape: Int, turn: Int) -> Bool {
  0 <= shape < @shapes.size
    and 0 <= turn < tables.size
    and tables[turn].allows(@shapes[shape])
    and not tables[turn].ignores(@shapes[shape])
}

// Whether a turn is permitted at a shape, and disturbs no bond.
pub spec fn Search.is_idle(self, tables: [TurnTable], shape: Int, turn: Int) -> Bool {
  0 <= shape < @shapes.size
    and 0 <= turn < tables.size
    and tables[turn].allows(@shapes[shape])
    and tables[turn].ignores(@shapes[shape])
}

// Whether a shape has been come to by the reverse of this turn.
pub spec fn Search.has_come_by(self, tables: [TurnTable], shape: Int, turn: Int) -> Bool {
  0 <= turn < tables.size
    and any link in @links { link.to == shape and link.turn == tables[turn].reverse }
}

// Whether the link that a turn makes from a shape has been followed, in either direction.
pub spec fn Search.has_followed(self, tables: [TurnTable], shape: Int, turn: Int) -> Bool {
  @has_come_by(tables, shape, turn)
    or any link in @links { link.from == shape and link.turn == turn }
}

pub spec fn Search.has_followed_all(self, tables: [TurnTable], shape_count: Int) -> Bool {
  every shape in 0..shape_count {
    every turn in 0..tables.size {
      not @moves(tables, shape, turn) or @has_followed(tables, shape, turn)
    }
  }
}

// At this level, the reverses of the first few turns have been followed from every shape.
pub spec fn Search.has_made(self, tables: [TurnTable], count: Int) -> Bool {
  opaque
  every shape in @first..@end {
    every back in 0..min(count, tables.size) {
      not @moves(tables, shape, tables[back].reverse)
        or @has_followed(tables, shape, tables[back].reverse)
    }
  }
}

// The search has no more to do.
pub spec fn Search.is_whole(self, tables: [TurnTable]) -> Bool {
  @is_sound(tables) and @end == @shapes.size and @has_followed_all(tables, @end)
}

// A turn is permitted at a shape of the level, and doesn't lead to an earlier one.
pub spec fn Search.leads_on(self, tables: [TurnTable], shape: Int, turn: Int) -> Bool {
  @first <= shape < @end
    and @moves(tables, shape, turn)
    and not is_within(tables, tables[turn].after(@shapes[shape]), @start(), @distance - 1)
}

// It's an earlier search, after one turn has been made from some shapes of its level. The sources
// and targets count from the level's first shape. New shapes are numbered as they come.
pub spec fn Search.extends(
  self,
  before: Search,
  turn: Int,
  sources: [u32],
  targets: [u32],
) -> Bool {
  (@first, @end, @distance) == (before.first, before.end, before.distance)
    and before.shapes.size <= @shapes.size
    and before.distances.size == before.shapes.size
    and @distances.size == @shapes.size
    and (every n in 0..before.shapes.size {
      @shapes[n] == before.shapes[n] and @distances[n] == before.distances[n]
    })
    and (every n in before.shapes.size..@shapes.size {
      @distances[n] == @distance + 1 and any target in targets { @first + target == n }
    })
    and sources.size == targets.size
    and @links.size == before.links.size + sources.size
    and (every i, link in before.links { @links[i] == link })
    and (every i in before.links.size..@links.size {
      @links[i] == Link {
        from: @first + sources[i - before.links.size],
        turn,
        to: @first + targets[i - before.links.size],
      }
    })
    and every i, target in targets {
      @first + sources[i] < @end
        and @links[before.links.size + i]
          == Link { from: @first + sources[i], turn, to: @first + target }
        and (@first + target < before.shapes.size or every j in 0..i { targets[j] < target })
    }
}

pub spec fn Search.extended(
  self,
  shapes: [List<u64>],
  turn: Int,
  sources: [u32],
  targets: [u32],
) -> Search {
  Search {
    ..self,
    shapes,
    distances: range_list(0, shapes.size).map(n => @distances.get(n) else (@distance + 1)),
    links: @links + range_list(0, sources.size).map(i => Link {
      from: @first + (sources.get(i) else 0),
      turn,
      to: @first + (targets.get(i) else 0),
    }),
  }
}

pub spec fn Search.next_level(self) -> Search {
  Search { ..self, first: @end, end: @shapes.size, distance: @distance + 1 }
}

pub proof fn Search.shapes_can_be_reached(self, tables: [TurnTable]) {
  require @is_sound(tables)
  claim reach.are_different(@shapes)
  claim every n, shape in @shapes { reach.can_reach(tables, @start(), shape) } by {
    reach.within_both_ways(tables, shape, @start(), @distances[n])
  }
}

pub proof fn Search.shows_more_shapes(self, tables: [TurnTable], limit: Int) {
  require @is_sound(tables), 0 <= limit < min(@shapes.size, Size.max_items())
  claim reach.has_more_shapes(tables, @start(), limit)

  // The first few are enough, and unlike all of them, they're sure to fit in a List.
  @shapes_can_be_reached(tables)
  enough = @shapes[..limit + 1].list()
  prove enough.size > limit and reach.are_different(enough)
}

pub proof fn Search.whole_is_atlas(self, tables: [TurnTable]) {
  require @is_whole(tables)
  claim reach.is_atlas(tables, @start(), @shapes)

  @shapes_can_be_reached(tables)
  prove every route: List<Size> {
    if reach.is_permitted(tables, @start(), route) {
      any shape in @shapes { shape == reach.end_of(tables, @start(), route) }
    }
  } by {
    last = reach.end_of(tables, @start(), route)
    reach.route_keeps_bond_count(tables, @start(), route)
    reach.route_is_within(tables, @start(), route, last, route.size)
    @has_every_shape(tables, last, route.size)
  }
}

// The search has every shape that's as near as its level, and once it's whole, every shape that can
// be reached at all.
pub proof fn Search.has_every_shape(self, tables: [TurnTable], shape: [u64], count: Int) {
  require @is_sound(tables), count <= @distance or @is_whole(tables)
  require shape.size == @start().size, is_within(tables, shape, @start(), count)
  claim any n in 0..@end { @shapes[n] == shape and @distances[n] <= count }
  decreases max(count, 0)

  if shape != @start() {
    turn = reach.first_turn(tables, shape, @start(), count)
    nearer = tables[turn].after(shape)
    reach.link_leads_back(tables, shape, turn, nearer)
    @has_every_shape(tables, nearer, count - 1)
    n = range_list(0, @end).find_where(k => @shapes[k] == nearer and @distances[k] <= count - 1)
      else 0
    prove @shapes[n] == nearer and @distances[n] <= count - 1 and n < @end
    @has_neighbor(tables, n, tables[turn].reverse)
  }

  found = @shapes.find(shape) else 0
  reach.within_more(tables, shape, @start(), count, max(count, @distances[found] - 1))
}

pub proof fn Search.level_has(self, tables: [TurnTable], shape: [u64]) {
  require @is_sound(tables),
    shape.size == @start().size,
    is_distance(tables, shape, @start(), @distance)
  claim any n in @first..@end { @shapes[n] == shape }

  @has_every_shape(tables, shape, @distance)
  n = @shapes.find(shape) else 0
  if n < @first {
    reach.within_more(tables, shape, @start(), @distances[n], @distance - 1)
  }
}

proof fn Search.nothing_is_further(self, tables: [TurnTable], shape: [u64], count: Int) {
  require @is_whole(tables), shape.size == @start().size, is_within(tables, shape, @start(), count)
  claim is_within(tables, shape, @start(), @distance)

  @has_every_shape(tables, shape, count)
  n = @shapes.find(shape) else 0
  reach.within_more(tables, shape, @start(), @distances[n], @distance)
}

// A whole search would have met any shape that can be reached. So if a shape is further off than
// its last level, no route leads there or back.
pub proof fn Search.rules_out_routes(self, tables: [TurnTable], shape: [u64], count: Int) {
  require @is_whole(tables), shape.size == @start().size, count >= @distance
  require not (is_within(tables, shape, @start(), count)
    and is_within(tables, @start(), shape, count))
  claim every route: List<Size> {
    not reach.leads(tables, shape, route, @start())
      and not reach.leads(tables, @start(), route, shape)
  } by {
    // A route out can be made in reverse, so either way the shape can come back to the start.
    if reach.leads(tables, @start(), route, shape) {
      reach.route_is_within(tables, @start(), route, shape, route.size)
      reach.within_both_ways(tables, @start(), shape, route.size)
    } else if reach.leads(tables, shape, route, @start()) {
      reach.route_is_within(tables, shape, route, @start(), route.size)
    }

    if is_within(tables, shape, @start(), route.size) {
      @nothing_is_further(tables, shape, route.size)
      reach.within_more(tables, shape, @start(), @distance, count)
      reach.within_both_ways(tables, shape, @start(), count)
    }
  }
}

// Where a turn has been followed, the search has the shape that it leads to.
proof fn Search.has_neighbor(self, tables: [TurnTable], n: Int, turn: Int) {
  require @is_sound(tables), 0 <= n < @shapes.size, 0 <= turn < tables.size
  require tables[turn].allows(@shapes[n]),
    not @moves(tables, n, turn) or @has_followed(tables, n, turn)
  claim any shape in @shapes { shape == tables[turn].after(@shapes[n]) }

  if tables[turn].ignores(@shapes[n]) {
    turn_table.idle_turn_changes_nothing(tables, turn, @shapes[n])
  } else if @links.first_where(link => link.to == n and link.turn == tables[turn].reverse)
      is some(link) {
    reach.link_leads_back(tables, @shapes[link.from], link.turn, @shapes[n])
  }
}

pub proof fn search_starts_sound(tables: [TurnTable], start: [u64]) {
  require are_reversible(tables, start.size)
  claim Search.new(start).is_sound(tables)
}

pub proof fn Search.distances_are_right(self, tables: [TurnTable]) {
  require @is_sound(tables)
  claim every n, distance in @distances {
    is_distance(tables, @shapes[n], @start(), distance)
      and (n < @first) == (distance < @distance)
      and (n < @end) == (distance <= @distance)
      and distance <= @distance + 1
  }
}

pub proof fn Search.start_is_nearest(self, tables: [TurnTable]) {
  require @is_sound(tables)
  claim @distances[0] == 0
}

pub proof fn Search.links_are_real(self, tables: [TurnTable]) {
  require @is_sound(tables)
  claim every link in @links { @is_real(tables, link) }
}

pub proof fn Search.next_level_is_sound(self, tables: [TurnTable]) {
  require @is_sound(tables), @has_followed_all(tables, @end), @end < @shapes.size
  claim @next_level().is_sound(tables)
}

// Every link from an earlier level has been followed, so a turn that isn't the reverse of one of
// those can't lead back there.
pub proof fn Search.open_turn_leads_on(self, tables: [TurnTable], n: Int, turn: Int) {
  require @is_sound(tables), @first <= n < @end, @moves(tables, n, turn)
  require not @has_come_by(tables, n, turn)
  claim @leads_on(tables, n, turn)

  next = tables[turn].after(@shapes[n])
  back = tables[turn].reverse
  if is_within(tables, next, @start(), @distance - 1) {
    reach.link_leads_back(tables, @shapes[n], turn, next)
    @has_every_shape(tables, next, @distance - 1)
    k = @shapes.find(next) else 0
    prove @shapes[k] == next and k < @first
    if tables[back].ignores(next) { turn_table.idle_turn_changes_nothing(tables, back, next) }
    prove @moves(tables, k, back) and @has_followed(tables, k, back)
    if @links.first_where(link => link.to == k and link.turn == turn) is some(link) {
      reach.link_leads_back(tables, @shapes[link.from], turn, next)
    }
  }
}

// Different shapes are still different after a turn, and only the latest two levels can have them.
pub proof fn Search.stays_sound(
  self,
  tables: [TurnTable],
  after: Search,
  turn: Int,
  sources: [u32],
  targets: [u32],
) {
  require @is_sound(tables), after.extends(self, turn, sources, targets)
  require every j, source in sources {
    every i in 0..j { sources[i] < source }
  }

  require every i, source in sources {
    @leads_on(tables, @first + source, turn)
      and after.shapes.get(@first + targets[i]) == tables[turn].after(@shapes[@first + source])
  }

  require every n in @shapes.size..after.shapes.size {
    every k in @first..@shapes.size { @shapes[k] != after.shapes[n] }
  }

  claim after.is_sound(tables)

  prove every n in @shapes.size..after.shapes.size {
    after.shapes[n].size == @start().size
      and is_distance(tables, after.shapes[n], @start(), @distance + 1)
  } by {
    i = targets.find_where(target => @first + target == n) else 0
    prove @first + targets[i] == n
    @new_shape_is_next(tables, @first + sources[i], turn)
  }

  prove every j in @shapes.size..after.shapes.size {
    every i in 0..j { after.shapes[i] != after.shapes[j] }
  } by {
    if i >= @shapes.size {
      a = targets.find_where(target => @first + target == i) else 0
      b = targets.find_where(target => @first + target == j) else 0
      prove @first + targets[a] == i and @first + targets[b] == j
      reach.link_leads_back(tables, @shapes[@first + sources[a]], turn, after.shapes[i])
    } else if i < @first {
      reach.within_more(tables, @shapes[i], @start(), @distances[i], @distance)
    }
  }

  after.keeps_what_was_followed(tables, self, turn, sources, targets)
}

proof fn Search.new_shape_is_next(self, tables: [TurnTable], n: Int, turn: Int) {
  require @is_sound(tables), @leads_on(tables, n, turn)

  spec next = tables[turn].after(@shapes[n])

  require every k in @first..@shapes.size { @shapes[k] != next }

  claim next.size == @start().size and is_distance(tables, next, @start(), @distance + 1)

  reach.link_leads_back(tables, @shapes[n], turn, next)
  if is_within(tables, next, @start(), @distance) {
    @has_every_shape(tables, next, @distance)
    k = @shapes.find(next) else 0
    reach.within_more(tables, next, @start(), @distances[k], @distance - 1)
  }
}

pub proof fn Search.keeps_what_was_followed(
  self,
  tables: [TurnTable],
  before: Search,
  turn: Int,
  sources: [u32],
  targets: [u32],
) {
  require @extends(before, turn, sources, targets)
  claim every shape in 0..before.shapes.size {
    every other in 0..tables.size {
      @moves(tables, shape, other) == before.moves(tables, shape, other)
        and (@has_followed(tables, shape, other) or not before.has_followed(tables, shape, other))
    }
  }

  claim every source in sources { @has_followed(tables, @first + source, turn) }
}
