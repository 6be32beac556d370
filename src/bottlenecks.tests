import random
import ./description { Design }
import ./made_up
import ./plain_bottlenecks
import ./program
import ./samples
import ./scout { Scout }
import ./spin
import ./turn_table

// `map`'s tree has idle turns and a survey's doesn't. They bring each shape nearer to its leader,
// which can hide a slip, so this tries both.
fn expect_plain_bottlenecks(design: Design) {
  (tables, explored) = (turn_table.tables_for(design.puzzle), program.atlas_of(design))
  var scout = Scout.new(design.puzzle.width(), tables.size)
  scout.explore(tables, spin.spins_for(design.puzzle), design.bonds, :unlimited, :links, _ => {})
  expected = plain_bottlenecks.find(explored.graph)
    .map(neck => (explored.shapes.mask(neck.shape).list(), neck.cut_off))
  for tree in [program.tree_of(design), scout.explorer.tree] {
    found = find(tree).map(neck => (tree.bonds_of(tables, design.bonds, neck.shape), neck.cut_off))
    expect found.sorted() == expected.sorted()
  }
}

test "it matches the plain version on any puzzle" (seed: u32) {
  expect_plain_bottlenecks(made_up.any_design(seed))
}

test "it matches the plain version on designs with many bottlenecks" {
  expect_plain_bottlenecks(description.parse(each(samples.bicube(), samples.winding_cube())))
}

test "it matches the plain version on a tree with some extra links" (seed: u32) {
  var rng = random.new(seed)
  size = rng.between(2, 40)
  var links = List.filled_by(size - 1, i => (i + 1, rng.between(max(i - 4, 0), i)))
  for _ in 0..rng.below(6) { links.push((rng.below(size), rng.below(size))) }

  expect_plain_bottlenecks(description.parse(samples.with_links(links, rng.below(size))))
}

test "a hub whose spokes are joined in a chain is no bottleneck, however long the chain" {
  design = description.parse(samples.chained_hub(each(3, 7, 20, 100, 1000)))
  expect find(program.tree_of(design)).is_empty()
  expect_plain_bottlenecks(design)
}

// A shuffle seldom puts a shape more than a few steps from its leader, so this mostly keeps long
// stretches in order, or in reverse.
fn rearranged<T: Copy>(items: [T], edit rng: random.Rng) -> List<T> {
  if rng.chance(0.15) { return rng.sample(items, items.size) }
  cut = if rng.chance(0.5) { 0 } else { rng.between(0, items.size) }
  var moved = items[cut..] + items[..cut]
  if rng.chance(0.5) { moved.reverse() }
  for _ in 0..rng.below(3) { moved.swap(rng.below(moved.size), rng.below(moved.size)) }
  moved
}

// Makes a path out from home, which is shape 0, to a hub with many spokes. A chain joins the
// spokes, directly or by way of shapes that are farther out. It may have gaps, and shortcuts.
fn made_up_hub(edit rng: random.Rng) -> List<(Int, Int)> {
  (hub, spokes) = (rng.below(3), rng.between(7, 40))
  path = List<(Int, Int)>.filled_by(hub, i => (i, i + 1))
  chain = List<Int>.filled_by(spokes, i => hub + 1 + i)
  var pairs = List.filled_by(spokes - 1, i => (chain[i], chain[i + 1]))
  while pairs.size > 1 and rng.chance(0.3) { pairs.remove(rng.below(pairs.size)) }
  while rng.chance(0.3) {
    pairs.push((chain[rng.below(spokes)], chain[rng.below(spokes)]))
  }

  var links = path + rearranged(chain, edit rng).map(spoke => (hub, spoke))
  var shape_count = hub + 1 + spokes
  usual_detour = rng.below(4)
  for (first, last) in rearranged(pairs, edit rng) {
    var from = first
    for _ in 0..if rng.chance(0.05) { rng.below(4) } else { usual_detour } {
      links.push((from, shape_count))
      (from, shape_count) = (shape_count, shape_count + 1)
    }

    links.push((from, last))
  }

  if rng.chance(0.2) { rearranged(links, edit rng) } else { links }
}

fn expect_plain_on_hub(seed: u32) {
  var rng = random.new(seed)
  expect_plain_bottlenecks(description.parse(samples.with_links(made_up_hub(edit rng), 0)))
}

test "it matches the plain version on long chains, with the turns in any order" (seed: u32) {
  expect_plain_on_hub(seed)
}

// Few orders show any one slip, and a quick run may draw only a handful of seeds.
test "it matches the plain version on hundreds of long chains" {
  for seed in 0..400 { expect_plain_on_hub(u32(seed)) }
}
