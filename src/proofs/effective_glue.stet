// Why a mask that gets through a whole tree is never cut.
part of effective_glue

// A turn cuts nothing in the mask at one shape, and gives the mask at the other.
spec fn links(masks: [List<u64>], tables: [TurnTable], from: Int, turn: Int, to: Int) -> Bool {
  0 <= from < masks.size
    and 0 <= to < masks.size
    and masks[from].size == masks[to].size
    and reach.is_link(tables, masks[from], turn, masks[to])
}

spec fn gets_along(masks: [List<u64>], tables: [TurnTable], tree: Tree, run: Run) -> Bool {
  some(level) = tree.levels.get(run.level) else return false
  (every shape in run.start.shapes..run.end.shapes {
    shape < tree.parents.size
      and links(masks, tables, level.first + tree.parents[shape], run.turn, shape)
  })
    and every i in run.start.crossings..run.end.crossings {
      i < tree.sources.size
        and i < tree.targets.size
        and links(
          masks,
          tables,
          level.first + tree.sources[i],
          run.turn,
          level.first + tree.targets[i],
        )
    }
}

spec fn gets_through(masks: [List<u64>], tables: [TurnTable], tree: Tree, run_count: Int) -> Bool {
  opaque
  every r, run in tree.runs { r >= run_count or gets_along(masks, tables, tree, run) }
}

proof fn through_one_more(
  earlier: [List<u64>],
  masks: [List<u64>],
  tables: [TurnTable],
  tree: Tree,
  r: Int,
) {
  require gets_through(earlier, tables, tree, r), earlier.is_prefix_of(masks)
  require 0 <= r < tree.runs.size, gets_along(masks, tables, tree, tree.runs[r])
  claim gets_through(masks, tables, tree, r + 1)

  unfold gets_through(earlier, tables, tree, r)
  unfold gets_through(masks, tables, tree, r + 1)
}

proof fn kept_link_holds(
  tree: Tree,
  tables: [TurnTable],
  masks: [List<u64>],
  from: Int,
  turn: Int,
  to: Int,
) {
  require gets_through(masks, tables, tree, tree.runs.size), tree.has_link(from, turn, to)
  claim links(masks, tables, from, turn, to)

  unfold gets_through(masks, tables, tree, tree.runs.size)
  tree.link_is_in_a_run(from, turn, to)
}

// The tree has every permitted turn or its reverse, so the masks go along any route with the bonds.
proof fn masks_follow_route(
  tree: Tree,
  tables: [TurnTable],
  masks: [List<u64>],
  shape: Int,
  route: [Size],
) {
  require tree.is_whole(tables, tree.search.start()),
    gets_through(masks, tables, tree, tree.runs.size)
  require 0 <= shape < tree.search.shapes.size,
    shape < masks.size,
    masks[shape].size == tree.search.start().size
  require is_permitted(tables, tree.search.shapes[shape], route)
  claim is_permitted(tables, masks[shape], route)
  decreases route.size

  if route.first() is some(turn) {
    next = tree.neighbor(tables, shape, turn)
    back = tables[turn].reverse
    if tree.has_link(shape, turn, next) {
      kept_link_holds(tree, tables, masks, shape, turn, next)
    } else {
      kept_link_holds(tree, tables, masks, next, back, shape)
      reach.link_leads_back(tables, masks[next], back, masks[shape])
    }

    masks_follow_route(tree, tables, masks, next, route[1..])
  }
}

proof fn gathered_masks_are(
  words: [u64],
  width: Int,
  masks: [List<u64>],
  first: Int,
  positions: [u32],
) {
  require width > 0, mask.are_end_to_end(words, width, masks, first)
  require every position in positions { (position + 1) * width <= words.size }
  claim every position in positions {
    0 <= first + position < masks.size
      and mask.nth(words, width, position) == masks[first + position]
  }

  unfold mask.are_end_to_end(words, width, masks, first)
}

proof fn first_masks_can_go(
  before: [u64],
  after: [u64],
  width: Int,
  masks: [List<u64>],
  first: Int,
  count: Int,
) {
  require width > 0, count >= 0, mask.are_end_to_end(before, width, masks, first)
  require count * width <= before.size, after == before[count * width..]
  claim mask.are_end_to_end(after, width, masks, first + count)

  unfold mask.are_end_to_end(before, width, masks, first)
  unfold mask.are_end_to_end(after, width, masks, first + count)
  prove every n in first + count..masks.size {
    mask.nth(after, width, n - first - count) == mask.nth(before, width, n - first)
  }
}

proof fn masks_can_be_added(
  before: [u64],
  after: [u64],
  width: Int,
  earlier: [List<u64>],
  masks: [List<u64>],
  first: Int,
) {
  require width > 0, mask.are_end_to_end(before, width, earlier, first)
  require before.is_prefix_of(after), earlier.is_prefix_of(masks)
  require after.size == before.size + (masks.size - earlier.size) * width
  require every i in 0..masks.size - earlier.size {
    mask.nth(after[before.size..], width, i) == masks[earlier.size + i]
  }

  claim mask.are_end_to_end(after, width, masks, first)

  unfold mask.are_end_to_end(before, width, earlier, first)
  unfold mask.are_end_to_end(after, width, masks, first)
  prove every n in first..earlier.size {
    mask.nth(after, width, n - first) == mask.nth(before, width, n - first)
  }

  prove every n in earlier.size..masks.size {
    mask.nth(after, width, n - first) == mask.nth(after[before.size..], width, n - earlier.size)
  }
}
