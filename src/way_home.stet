// Finds a route home by spreading out from both ends until they meet, which is seldom more than a
// small part of the atlas.
import ./explorer { Explorer }
import ./inventory
import ./mask
import ./puzzle { Puzzle }
import ./reach { is_within }
import ./search { Search }
import ./shape_limit { ShapeLimit, TooManyShapes }
import ./turn_table { TurnTable, are_reversible }

// Returns the turns of a shortest route from `bonds` to `home`, or none if there's no route. Where
// there's a choice, it takes the turn that was described first. It gives up if its search meets
// more shapes than the limit, and the design has more too.
pub fn find(
  puzzle: Puzzle,
  tables: [TurnTable],
  home: [u64],
  bonds: [u64],
  limit: ShapeLimit,
) -> List<Size>? {
  require home.size == puzzle.width(), bonds.size == home.size
  proved require are_reversible(tables, home.size)
  claim if succeeds { is_way_home(tables, bonds, result, home) }
  claim if fails { reach.has_more_shapes(tables, home, limit.shapes()) }

  prove every route: List<Size> {
    if reach.leads(tables, bonds, route, home) { mask.count(bonds) == mask.count(home) }
  } by {
    reach.route_keeps_bond_count(tables, bonds, route)
  }

  // These come first, as the search has to go through a whole atlas to tell that there's no route.
  if mask.bond_count(bonds) != mask.bond_count(home) { return none }
  if inventory.differs(puzzle, tables, bonds, home) { return none }

  // If `bonds` is out of reach, the shapes around it aren't the design's. So a search that's over
  // the limit doesn't show that the design is.
  from_both_ends(tables, home, bonds, limit) catch TooManyShapes(_) {
    from_whole_atlas(tables, home, bonds, limit)
  }
}

// Fails once the two sides have met more shapes than the limit.
fn from_both_ends(
  tables: [TurnTable],
  home: [u64],
  bonds: [u64],
  limit: ShapeLimit,
) -> List<Size>? {
  require bonds.size == home.size
  proved require are_reversible(tables, home.size)
  claim if succeeds { is_way_home(tables, bonds, result, home) }

  var near = Explorer.at(tables, home, :links), far = Explorer.at(tables, bonds, :links)
  loop {
    invariant near.is_from(tables, home, :links) and far.is_from(tables, bonds, :links)
    invariant not is_within(tables, bonds, home, far.wave.distance + near.wave.distance - 1)

    // Each shape that's in both of the last levels, with its number on the far side and the near.
    meetings = far.wave.shapes.shared_with(near.wave.shapes)
    met = far.wave.shapes.size + near.wave.shapes.size - meetings.size
    if met > limit.shapes() { fail TooManyShapes { limit } }
    if not meetings.is_empty() {
      (way_out, end) = far.tree.route_out(tables, meetings.keys())
      meeting = meetings.get(end) else panic("the route ends at a meeting")
      way_back = near.tree.route_back(tables, meeting)
      proof {
        far.tree.search.distances_are_right(tables)
        near.tree.search.distances_are_right(tables)
        reach.routes_join(tables, bonds, way_out, far.tree.search.shapes[end], way_back, home)
        reach.nothing_is_shorter(tables, bonds, way_out + way_back, home)
      }

      return way_out + way_back
    }

    proof shortest_route_meets(tables, far.wave.search, near.wave.search)
    has_grown = if near.wave.level_size <= far.wave.level_size {
      near.advance(tables, limit)
    } else {
      far.advance(tables, limit)
    }

    proof if not has_grown {
      length = far.wave.distance + near.wave.distance
      if near.is_done(tables) {
        near.wave.search.rules_out_routes(tables, bonds, length)
      } else {
        far.wave.search.rules_out_routes(tables, home, length)
      }
    }

    if not has_grown { return none }
  }
}

// Goes through all of the design's shapes, and so fails exactly if they're over the limit.
fn from_whole_atlas(
  tables: [TurnTable],
  home: [u64],
  bonds: [u64],
  limit: ShapeLimit,
) -> List<Size>? {
  require bonds.size == home.size
  proved require are_reversible(tables, home.size)
  claim if succeeds { is_way_home(tables, bonds, result, home) }
  claim if fails { reach.has_more_shapes(tables, home, limit.shapes()) }

  var near = Explorer.at(tables, home, :links), way: List<Size>? = none
  loop {
    invariant near.is_from(tables, home, :links)
    invariant if way is some(route) {
      reach.is_shortest(tables, bonds, route, home)
    } else {
      not is_within(tables, bonds, home, near.wave.distance - 1)
    }

    if near.wave.shapes.find(bonds) is some(shape) { way = near.tree.route_back(tables, shape) }
    proof if way is none and is_within(tables, bonds, home, near.wave.distance) {
      near.wave.search.level_has(tables, bonds)
    }

    has_grown = near.advance(tables, limit)
    proof if way is none and not has_grown {
      near.wave.search.rules_out_routes(tables, bonds, near.wave.distance)
    }

    if not has_grown { return way }
  }
}

// If no route is shorter than the two levels' distances together, one of that length goes through
// both levels.
proof fn shortest_route_meets(tables: [TurnTable], far: Search, near: Search) {
  require far.is_sound(tables), near.is_sound(tables), far.start().size == near.start().size

  spec length = far.distance + near.distance

  require not is_within(tables, far.start(), near.start(), length - 1)

  claim if is_within(tables, far.start(), near.start(), length) {
    any here in far.first..far.end {
      any there in near.first..near.end { far.shapes[here] == near.shapes[there] }
    }
  }

  if is_within(tables, far.start(), near.start(), length) {
    middle = reach.midway(tables, far.start(), near.start(), far.distance, near.distance)
    reach.midway_divides(tables, far.start(), near.start(), far.distance, near.distance)
    reach.within_both_ways(tables, far.start(), middle, far.distance)
    if is_within(tables, middle, far.start(), far.distance - 1) {
      reach.within_by_way_of(
        tables,
        far.start(),
        middle,
        near.start(),
        far.distance - 1,
        near.distance,
      )
    }

    if is_within(tables, middle, near.start(), near.distance - 1) {
      reach.within_by_way_of(
        tables,
        far.start(),
        middle,
        near.start(),
        far.distance,
        near.distance - 1,
      )
    }

    far.level_has(tables, middle)
    near.level_has(tables, middle)
  }
}

// It's a shortest route home, or if there's none, no turns lead there.
pub spec fn is_way_home(tables: [TurnTable], bonds: [u64], way: List<Size>?, home: [u64]) -> Bool {
  some(route) = way
    else return every turns: List<Size> { not reach.leads(tables, bonds, turns, home) }
  reach.is_shortest(tables, bonds, route, home)
}
