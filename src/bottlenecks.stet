// Finds the shapes that there's no way around.
//
// It works inward from the last level. A *group* is the shapes of one level that are joined without
// coming any nearer to home, and it stands for them and all that lies beyond them. If every link
// from a group to the level before comes from one shape, that shape cuts the group off.
part proofs/bottlenecks

import ./tree { Level, Tree }

// Without this shape, the atlas falls into parts. `cut_off` counts the shapes outside the largest.
pub data Bottleneck { shape: Size, cut_off: Size }

// A level's groups, as a union-find forest over positions. A group's *leader* is its first shape,
// and has its size. The other sizes are 0.
type Groups { leaders: List<u32> = [], sizes: List<u32> = [] }

// Returns the bottlenecks in no particular order.
pub fn find(tree: Tree) -> List<Bottleneck> {
  var found = List<Bottleneck>(), inner = Groups {}, outer = Groups {}
  var has_other_way = List<Bool>(), parts = List<(u32, u32)>()
  var crossings_end = tree.sources.size
  for level in reverse tree.levels {
    parents = tree.parents[level.first + level.size..][..outer.leaders.size]
    sources = tree.sources[level.first_crossing..crossings_end]
    targets = tree.targets[level.first_crossing..crossings_end]
    crossings_end = level.first_crossing

    inner.reset(level.size)
    has_other_way.clear()
    has_other_way.grow_to(parents.size, false)
    inner.join_through(outer.leaders, parents, sources, targets, edit has_other_way)
    inner.settle()

    // Each outer group now belongs to the group of its leader's parent.
    parts.clear()
    for shape, leader in outer.leaders {
      inner.sizes[inner.leaders[parents[shape]]] += outer.sizes[shape]
      if (leader == shape) & (not has_other_way[shape]) {
        parts.push((parents[shape], outer.sizes[shape]))
      }
    }

    add_bottlenecks(edit found, edit parts, level, tree.shape_count())
    swap(edit inner, edit outer)
  }

  found
}

fn Groups.reset(edit self, size: Size) {
  claim @leaders.size == size and every shape, leader in @leaders { leader == shape }

  @leaders.grow_to(size, 0)
  @leaders.truncate(size)
  for shape, edit leader in @leaders { leader = u32(shape) }
  @sizes.clear()
  @sizes.grow_to(size, 0)
}

// Joins the shapes of a level that are linked to each other, or to the same group of the next.
fn Groups.join_through(
  edit self,
  outer_leaders: [u32],
  parents: [u32],
  sources: [u32],
  targets: [u32],
  edit has_other_way: [Bool],
) {
  require parents.size == outer_leaders.size, sources.size == targets.size
  proved require every shape, leader in @leaders { leader == shape }

  spec links = links_of((old @leaders).size, outer_leaders, parents, sources, targets)

  claim @leaders.size == old @leaders.size and is_forest(@leaders)
  claim are_groups_of(@leaders, links)

  edit leaders = @leaders[..]
  for shape, leader in outer_leaders {
    // Each step of the two loops takes in one more link.
    invariant is_forest(leaders) and are_groups_of(leaders, links[..shape])

    spec before = leaders
    has_other_way[leader] |= parents[shape] != parents[leader]
    join(edit leaders, parents[shape], parents[leader])
    proof merge_adds_link(leaders, before, links, shape)
  }

  for i, target in targets {
    invariant is_forest(leaders) and are_groups_of(leaders, links[..parents.size + i])

    spec before = leaders
    if target < leaders.size {
      join(edit leaders, sources[i], target)
    } else {
      leader = outer_leaders[target - leaders.size]
      has_other_way[leader] |= sources[i] != parents[leader]
      join(edit leaders, sources[i], parents[leader])
    }

    proof merge_adds_link(leaders, before, links, parents.size + i)
  }
}

inline fn join(edit leaders: [u32], a: u32, b: u32) {
  proved require is_forest(leaders)
  claim is_forest(leaders) and are_merged(leaders, old leaders, a, b)

  (first, second) = (leader_of(edit leaders, a), leader_of(edit leaders, b))
  spec before = leaders
  leaders[max(first, second)] = min(first, second)
  proof relinking_merges(leaders, before, max(first, second))
}

// Nearly every shape is within two steps of its leader, so those are taken without a branch.
inline fn leader_of(edit leaders: [u32], shape: u32) -> u32 {
  proved require is_forest(leaders)
  claim result < leaders.size and leaders[result] == result and result == root(old leaders, shape)
  claim is_forest(leaders) and have_same_roots(leaders, old leaders)

  var leader = leaders[leaders[shape]]
  while leaders[leader] != leader {
    invariant is_forest(leaders) and have_same_roots(leaders, old leaders)
    invariant root(leaders, leader) == root(leaders, shape)

    spec before = leaders
    leaders[leader] = leaders[leaders[leader]]
    proof relinking_merges(leaders, before, leader)
    leader = leaders[leader]
  }

  spec before = leaders
  leaders[shape] = leader
  proof relinking_merges(leaders, before, shape)
  leader
}

// Points every shape straight at its leader, and counts the level's own shapes in each group.
fn Groups.settle(edit self) {
  proved require is_forest(@leaders)
  claim @leaders.size == old @leaders.size
  claim every shape, leader in @leaders { leader == root(old @leaders, shape) }

  for shape in 0..@leaders.size {
    @leaders[shape] = @leaders[@leaders[shape]]
    @sizes[@leaders[shape]] += 1
  }
}

// `parts` has the position of each shape of the level that cuts off a group, and the group's size.
fn add_bottlenecks(
  edit found: List<Bottleneck>,
  edit parts: List<(u32, u32)>,
  level: Level,
  shape_count: Size,
) {
  parts.sort_by_int(((position, _)) => Int(position))
  var behind = 0, largest = 0
  for i, (position, size) in parts {
    (behind, largest) = (behind + size, max(largest, Int(size)))
    if parts.get(i + 1) is some((next, _)) and next == position { continue }

    others = shape_count - 1
    cut_off = others - max(largest, others - behind)
    if cut_off > 0 {
      found.push(Bottleneck { shape: level.first + position, cut_off })
    }

    (behind, largest) = (0, 0)
  }
}
