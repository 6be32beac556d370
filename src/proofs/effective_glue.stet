// Why a mask that gets through a whole tree is never cut.
part of effective_glue

// A turn cuts nothing in the mask at one shape, and gives the mask at the other.
spec fn links(masks: [List<u64>], tables: [TurnTable], from: Int, turn: Int, to: Int) -> Bool {
  0 <= from < masks.size
    and 0 <= to < masks.size
    and masks[from].size == masks[to].size
    and reach.is_link(tables, masks[from], turn, masks[to])
}

spec fn gets_along(masks: [List<u64>], tables: [TurnTable], tree: Tree, run: Run) -> Bool {
  some(level) = tree.levels.get(run.level) else return false
  (every shape in run.start.shapes..run.end.shapes {
    shape < tree.parents.size
      and links(masks, tables, level.first + tree.parents[shape], run.turn, shape)
  })
    and every i in run.start.crossings..run.end.crossings {
      i < tree.sources.size
        and i < tree.targets.size
        and links(
          masks,
          tables,
          level.first + tree.sources[i],
          run.turn,
          level.first + tree.targets[i],
        )
    }
}

spec fn gets_through(masks: [List<u64>], tables: [TurnTable], tree: Tree, run_count: Int) -> Bool {
  opaque
  every r, run in tree.runs { r >= run_count or gets_along(masks, tables, tree, run) }
}

proof fn through_one_more(
  earlier: [List<u64>],
  masks: [List<u64>],
  tables: [TurnTable],
  tree: Tree,
  r: Int,
) {
  require gets_through(earlier, tables, tree, r), earlier.is_prefix_of(masks)
  require 0 <= r < tree.runs.size, gets_along(masks, tables, tree, tree.runs[r])
  claim gets_through(masks, tables, tree, r + 1)
}

proof fn kept_link_holds(
  tree: Tree,
  tables: [TurnTable],
  masks: [List<u64>],
  from: Int,
  turn: Int,
  to: Int,
) {
  require gets_through(masks, tables, tree, tree.runs.size), tree.has_link(from, turn, to)
  claim links(masks, tables, from, turn, to)
}

// The tree has every permitted turn or its reverse, so the masks go along any route with the bonds.
proof fn masks_follow_route(
  tree: Tree,
  tables: [TurnTable],
  masks: [List<u64>],
  shape: Int,
  route: [Size],
) {
  require tree.is_whole(tables, tree.search.start()),
    gets_through(masks, tables, tree, tree.runs.size)
  require 0 <= shape < tree.search.shapes.size,
    shape < masks.size,
    masks[shape].size == tree.search.start().size
  require is_permitted(tables, tree.search.shapes[shape], route)
  claim is_permitted(tables, masks[shape], route)
  decreases route.size

  if route.first() is some(turn) {
    next = tree.neighbor(tables, shape, turn)
    back = tables[turn].reverse
    if tree.has_link(shape, turn, next) {
      kept_link_holds(tree, tables, masks, shape, turn, next)
    } else {
      kept_link_holds(tree, tables, masks, next, back, shape)
      reach.link_leads_back(tables, masks[next], back, masks[shape])
    }

    masks_follow_route(tree, tables, masks, next, route[1..])
  }
}
