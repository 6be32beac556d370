// What it means for turns to lead from one shape to another. Only claims and proofs use this.
import ./mask
import ./turn_table { TurnTable, are_reversible }

// Whether a turn is permitted at one shape, and gives the other.
pub spec fn is_link(tables: [TurnTable], from: [u64], turn: Int, to: [u64]) -> Bool {
  0 <= turn < tables.size and tables[turn].allows(from) and to == tables[turn].after(from)
}

// Whether each of a route's turns is permitted when it comes.
pub spec fn is_permitted(tables: [TurnTable], from: [u64], route: [Size]) -> Bool {
  turn = route.first() else return true
  turn < tables.size
    and tables[turn].allows(from)
    and is_permitted(tables, tables[turn].after(from), route[1..])
}

// The shape at the end of a route.
pub spec fn end_of(tables: [TurnTable], from: [u64], route: [Size]) -> [u64] {
  turn = route.first() else return from
  if turn < tables.size { end_of(tables, tables[turn].after(from), route[1..]) } else { from }
}

pub spec fn leads(tables: [TurnTable], from: [u64], route: [Size], to: [u64]) -> Bool {
  is_permitted(tables, from, route) and end_of(tables, from, route) == to
}

// The route leads there, and none does so in fewer turns.
pub spec fn is_shortest(tables: [TurnTable], from: [u64], route: [Size], to: [u64]) -> Bool {
  leads(tables, from, route, to) and every other: List<Size> {
    if leads(tables, from, other, to) { route.size <= other.size }
  }
}

// Whether it takes no more than so many turns to get from one shape to the other.
pub spec fn is_within(tables: [TurnTable], from: [u64], to: [u64], count: Int) -> Bool {
  opaque

  decreases max(count + 1, 0)

  count >= 0
    and (from == to or any table in tables {
      table.allows(from) and is_within(tables, table.after(from), to, count - 1)
    })
}

// Whether it takes just so many.
pub spec fn is_distance(tables: [TurnTable], from: [u64], to: [u64], count: Int) -> Bool {
  count >= 0 and is_within(tables, from, to, count) and not is_within(tables, from, to, count - 1)
}

spec data Turns { count: Int }

// Whether any number of turns will do.
pub spec fn can_reach(tables: [TurnTable], from: [u64], to: [u64]) -> Bool {
  opaque
  any turns: Turns { is_within(tables, from, to, turns.count) }
}

// These are the shapes that can be reached from the start, each once, and no others.
pub spec fn is_atlas(tables: [TurnTable], start: [u64], shapes: [List<u64>]) -> Bool {
  are_different(shapes)
    and (every shape in shapes { can_reach(tables, start, shape) })
    and every route: List<Size> {
      if is_permitted(tables, start, route) {
        any shape in shapes { shape == end_of(tables, start, route) }
      }
    }
}

// More than so many different shapes can be reached from the start.
pub spec fn has_more_shapes(tables: [TurnTable], start: [u64], limit: Int) -> Bool {
  any shapes: List<List<u64>> {
    shapes.size > limit
      and are_different(shapes)
      and every shape in shapes { can_reach(tables, start, shape) }
  }
}

pub spec fn are_different(shapes: [List<u64>]) -> Bool {
  every j in 0..shapes.size {
    every i in 0..j { shapes[i] != shapes[j] }
  }
}

// The bonds after one turn has been made so many times.
pub spec fn repeated(table: TurnTable, bonds: [u64], count: Int) -> [u64] {
  if count <= 0 { bonds } else { table.after(repeated(table, bonds, count - 1)) }
}

// No turn that comes before its reverse needs more than so many repeats to bring the bonds back.
pub spec fn is_period(tables: [TurnTable], width: Int, period: Int) -> Bool {
  opaque
  period >= 1 and every turn, table in tables {
    table.reverse < turn or any count in 1..period + 1 { comes_around(table, width, count) }
  }
}

pub spec fn comes_around(table: TurnTable, width: Int, count: Int) -> Bool {
  opaque
  every bonds: List<u64> {
    if bonds.size == width and table.allows(bonds) { repeated(table, bonds, count) == bonds }
  }
}

// However many permitted turns are made, the number of bonds never changes.
pub proof fn route_keeps_bond_count(tables: [TurnTable], from: [u64], route: [Size]) {
  require are_reversible(tables, from.size), is_permitted(tables, from, route)
  claim mask.count(end_of(tables, from, route)) == mask.count(from)
  claim end_of(tables, from, route).size == from.size
  decreases route.size

  if route.first() is some(turn) {
    turn_table.turn_keeps_bond_count(tables, turn, from)
    route_keeps_bond_count(tables, tables[turn].after(from), route[1..])
  }
}

pub proof fn route_is_within(
  tables: [TurnTable],
  from: [u64],
  route: [Size],
  to: [u64],
  count: Int,
) {
  require leads(tables, from, route, to), route.size <= count
  claim is_within(tables, from, to, count)
  decreases route.size

  if route.first() is some(turn) {
    route_is_within(tables, tables[turn].after(from), route[1..], to, count - 1)
  }
}

pub proof fn nothing_is_shorter(tables: [TurnTable], from: [u64], route: [Size], to: [u64]) {
  require leads(tables, from, route, to), not is_within(tables, from, to, route.size - 1)
  claim is_shortest(tables, from, route, to)

  prove every other: List<Size> {
    if leads(tables, from, other, to) { route.size <= other.size }
  } by {
    if other.size < route.size { route_is_within(tables, from, other, to, route.size - 1) }
  }
}

pub proof fn routes_join(
  tables: [TurnTable],
  from: [u64],
  first: [Size],
  middle: [u64],
  second: [Size],
  to: [u64],
) {
  require leads(tables, from, first, middle), leads(tables, middle, second, to)
  claim leads(tables, from, first + second, to)
  decreases first.size

  if first.first() is some(turn) {
    routes_join(tables, tables[turn].after(from), first[1..], middle, second, to)
  }
}

pub proof fn route_goes_on(
  tables: [TurnTable],
  from: [u64],
  route: [Size],
  middle: [u64],
  turn: Size,
  to: [u64],
) {
  require leads(tables, from, route, middle), is_link(tables, middle, turn, to)
  claim leads(tables, from, route + [turn], to)

  routes_join(tables, from, route, middle, [turn], to)
}

pub proof fn link_leads_back(tables: [TurnTable], from: [u64], turn: Int, to: [u64]) {
  require are_reversible(tables, from.size), is_link(tables, from, turn, to)
  claim to.size == from.size and is_link(tables, to, tables[turn].reverse, from)

  turn_table.reverse_undoes_turn(tables, turn, from)
}

pub proof fn route_has_one_start(
  tables: [TurnTable],
  a: [u64],
  b: [u64],
  route: [Size],
  to: [u64],
) {
  require are_reversible(tables, a.size), b.size == a.size
  require leads(tables, a, route, to), leads(tables, b, route, to)
  claim a == b
  decreases route.size

  if route.first() is some(turn) {
    route_has_one_start(tables, tables[turn].after(a), tables[turn].after(b), route[1..], to)
    link_leads_back(tables, b, turn, tables[turn].after(b))
  }
}

pub proof fn within_no_turns(tables: [TurnTable], from: [u64], to: [u64]) {
  claim is_within(tables, from, to, 0) == (from == to) and not is_within(tables, from, to, -1)
}

pub proof fn reach_goes_on(tables: [TurnTable], from: [u64], middle: [u64], turn: Int, to: [u64]) {
  require is_link(tables, middle, turn, to)
  claim if can_reach(tables, from, middle) { can_reach(tables, from, to) }

  prove every turns: Turns {
    if is_within(tables, from, middle, turns.count) { can_reach(tables, from, to) }
  } by {
    within_by_way_of(tables, from, middle, to, turns.count, 1)
  }
}

pub proof fn within_more(tables: [TurnTable], from: [u64], to: [u64], count: Int, more: Int) {
  require count <= more
  claim if is_within(tables, from, to, count) { count >= 0 and is_within(tables, from, to, more) }
  decreases max(count + 1, 0)

  if count >= 0
      and tables.first_where(
        table => table.allows(from) and is_within(tables, table.after(from), to, count - 1)
      ) is some(table) {
    within_more(tables, table.after(from), to, count - 1, more - 1)
  }
}

// The first turn on the way from one shape to another.
pub spec fn first_turn(tables: [TurnTable], from: [u64], to: [u64], count: Int) -> Int {
  opaque

  claim if is_within(tables, from, to, count) and from != to {
    count > 0
      and 0 <= result < tables.size
      and tables[result].allows(from)
      and is_within(tables, tables[result].after(from), to, count - 1)
  } by {
    unfold is_within(tables, from, to, count) 2
  }

  tables.find_where(
    table => table.allows(from) and is_within(tables, table.after(from), to, count - 1)
  ) else 0
}

pub proof fn within_by_way_of(
  tables: [TurnTable],
  from: [u64],
  middle: [u64],
  to: [u64],
  first: Int,
  second: Int,
) {
  require is_within(tables, from, middle, first), is_within(tables, middle, to, second)
  claim is_within(tables, from, to, first + second)
  decreases max(first, 0)

  if from == middle {
    within_more(tables, middle, to, second, first + second)
  } else {
    turn = first_turn(tables, from, middle, first)
    within_by_way_of(tables, tables[turn].after(from), middle, to, first - 1, second)
  }
}

pub proof fn within_both_ways(tables: [TurnTable], from: [u64], to: [u64], count: Int) {
  require are_reversible(tables, from.size), is_within(tables, from, to, count)
  claim is_within(tables, to, from, count)
  decreases max(count, 0)

  if from != to {
    turn = first_turn(tables, from, to, count)
    next = tables[turn].after(from)
    link_leads_back(tables, from, turn, next)
    within_both_ways(tables, next, to, count - 1)
    within_no_turns(tables, from, from)
    within_by_way_of(tables, to, next, from, count - 1, 1)
  }
}

// A shape on the way from one to another, which divides the turns between them as given.
pub spec fn midway(tables: [TurnTable], from: [u64], to: [u64], first: Int, second: Int) -> [u64] {
  opaque

  decreases max(first, 0)

  turn = first_turn(tables, from, to, first + second)
  if first <= 0 or from == to or not (0 <= turn < tables.size) { return from }
  midway(tables, tables[turn].after(from), to, first - 1, second)
}

pub proof fn midway_divides(tables: [TurnTable], from: [u64], to: [u64], first: Int, second: Int) {
  require are_reversible(tables, from.size), first >= 0, second >= 0
  require is_within(tables, from, to, first + second)

  spec middle = midway(tables, from, to, first, second)
  claim middle.size == from.size
  claim is_within(tables, from, middle, first) and is_within(tables, middle, to, second)

  decreases first

  if first > 0 and from != to {
    turn = first_turn(tables, from, to, first + second)
    midway_divides(tables, tables[turn].after(from), to, first - 1, second)
  }
}

proof fn bond_follows_repeats(tables: [TurnTable], turn: Int, bonds: [u64], seam: Int, count: Int) {
  require are_reversible(tables, bonds.size), 0 <= turn < tables.size, tables[turn].allows(bonds)
  require 0 <= seam < 64 * bonds.size, count >= 0

  spec last = repeated(tables[turn], bonds, count)
  spec there = tables[turn].target_after(seam, count)
  claim last.size == bonds.size and tables[turn].allows(last) and 0 <= there < 64 * bonds.size
  claim mask.holds(last, there) == mask.holds(bonds, seam)

  decreases count

  if count > 0 {
    previous = repeated(tables[turn], bonds, count - 1)
    bond_follows_repeats(tables, turn, bonds, seam, count - 1)
    turn_table.seam_follows_turn(tables, turn, previous, seam, count - 1)
    link_leads_back(tables, previous, turn, last)
    turn_table.reverse_tests_alike(tables, turn, last)
  }
}

pub proof fn seams_bring_bonds_around(tables: [TurnTable], turn: Int, width: Int, count: Int) {
  require are_reversible(tables, width), 0 <= turn < tables.size, count >= 0
  require every seam in 0..64 * width { tables[turn].target_after(seam, count) == seam }
  claim comes_around(tables[turn], width, count)

  prove every bonds: List<u64> {
    if bonds.size == width and tables[turn].allows(bonds) {
      repeated(tables[turn], bonds, count) == bonds
    }
  } by {
    last = repeated(tables[turn], bonds, count)
    prove every seam in 0..64 * width { mask.holds(last, seam) == mask.holds(bonds, seam) } by {
      bond_follows_repeats(tables, turn, bonds, seam, count)
    }

    mask.same_seams_are_equal(last, bonds)
  }
}
