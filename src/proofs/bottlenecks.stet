// What a level's groups mean, and why changing one leader joins just two of them.
part of bottlenecks

// Whether a chain of these links leads from one shape to another. It either does without the last
// link, or crosses that one way or the other.
spec fn are_joined(links: [(u32, u32)], a: Int, b: Int) -> Bool {
  (x, y) = links.last() else return a == b
  rest = links[..links.size - 1]
  are_joined(rest, a, b)
    or (are_joined(rest, a, x) and are_joined(rest, y, b))
    or (are_joined(rest, a, y) and are_joined(rest, x, b))
}

// The links among a level's shapes. One to the next level counts as a link to the parent of the
// leader there, since that group is already known to be joined.
spec fn links_of(
  size: Int,
  outer_leaders: [u32],
  parents: [u32],
  sources: [u32],
  targets: [u32],
) -> [(u32, u32)] {
  claim result.size == parents.size + sources.size

  from_parents = range_list(0, parents.size)
    .map(shape => { (at(parents, shape), at(parents, at(outer_leaders, shape))) })

  crossings = range_list(0, sources.size).map(i => {
    (source, target) = (at(sources, i), at(targets, i))
    outer = Int(target) - size
    (source, if outer < 0 { target } else { at(parents, at(outer_leaders, outer)) })
  })

  from_parents + crossings
}

spec fn at(positions: [u32], index: Int) -> u32 { positions.get(index) else 0 }

spec fn is_forest(leaders: [u32]) -> Bool {
  every shape, leader in leaders { leader <= shape }
}

// Where a shape's chain of leaders ends.
spec fn root(leaders: [u32], shape: Int) -> Int {
  decreases max(shape, 0)
  claim result <= shape
  claim if 0 <= shape < leaders.size { result >= 0 and leaders[result] >= result }

  if 0 <= shape < leaders.size and leaders[shape] < shape {
    root(leaders, leaders[shape])
  } else {
    shape
  }
}

// Two shapes are in one group exactly when a chain of the links joins them.
spec fn are_groups_of(leaders: [u32], links: [(u32, u32)]) -> Bool {
  every a: Int {
    every b: Int {
      (root(leaders, a) == root(leaders, b)) == are_joined(links, a, b)
    }
  }
}

spec fn have_same_roots(leaders: [u32], before: [u32]) -> Bool {
  leaders.size == before.size and every shape: Int { root(leaders, shape) == root(before, shape) }
}

// A shape's root once the groups of `a` and `b` have become one, under the first of their leaders.
spec fn merged_root(leaders: [u32], a: Int, b: Int, shape: Int) -> Int {
  (first, second, own) = (root(leaders, a), root(leaders, b), root(leaders, shape))
  if own == max(first, second) { min(first, second) } else { own }
}

spec fn are_merged(leaders: [u32], before: [u32], a: Int, b: Int) -> Bool {
  leaders.size == before.size
    and every shape: Int { root(leaders, shape) == merged_root(before, a, b, shape) }
}

// Just this shape has been given an earlier leader, if any has. Either it led a group, or the new
// one is in its group.
spec fn is_relinked(leaders: [u32], before: [u32], changed: Int) -> Bool {
  0 <= changed < before.size
    and leaders.size == before.size
    and (every shape in 0..before.size { shape == changed or leaders[shape] == before[shape] })
    and (leaders[changed] < changed or leaders[changed] == before[changed])
    and (before[changed] == changed or root(before, leaders[changed]) == root(before, changed))
}

proof fn relinking_merges(leaders: [u32], before: [u32], changed: Int) {
  require is_forest(before), is_relinked(leaders, before, changed)
  claim is_forest(leaders) and are_merged(leaders, before, changed, leaders[changed])

  prove every shape: Int {
    root(leaders, shape) == merged_root(before, changed, leaders[changed], shape)
  } by {
    root_follows(leaders, before, changed, shape)
  }
}

proof fn root_follows(leaders: [u32], before: [u32], changed: Int, shape: Int) {
  decreases max(shape, 0)
  require is_forest(before), is_relinked(leaders, before, changed)
  claim root(leaders, shape) == merged_root(before, changed, leaders[changed], shape)

  if 0 <= shape < leaders.size and leaders[shape] < shape {
    root_follows(leaders, before, changed, leaders[shape])
  }
}

proof fn merge_adds_link(leaders: [u32], before: [u32], links: [(u32, u32)], link: Int) {
  require 0 <= link < links.size, are_groups_of(before, links[..link])
  require are_merged(leaders, before, links[link].0, links[link].1)
  claim are_groups_of(leaders, links[..link + 1])
}
