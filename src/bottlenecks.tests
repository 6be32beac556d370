import random
import ./description { Design }
import ./model
import ./plain_bottlenecks
import ./samples
import ./turn_table

fn expect_plain_bottlenecks(design: Design) {
  (tables, tree) = (turn_table.tables_for(design.puzzle), model.tree_of(design))
  atlas = model.explored(design)
  found = find(tree).map(neck => (tree.bonds_of(tables, design.bonds, neck.shape), neck.cut_off))
  expected = plain_bottlenecks.find(atlas.graph)
    .map(neck => (atlas.shapes.mask(neck.shape).list(), neck.cut_off))
  expect found.sorted() == expected.sorted()
}

test "it matches the plain version on any puzzle" (seed: u32) {
  expect_plain_bottlenecks(model.random_design(seed))
}

test "it matches the plain version on designs with many bottlenecks" {
  expect_plain_bottlenecks(description.parse(each(samples.bicube(), samples.winding_cube())))
}

// Any graph is the atlas of some design: shape n has a bond on the nth pair of pieces, and each
// link is a turn that swaps two pairs.
test "it matches the plain version on a tree with some extra links" (seed: u32) {
  var rng = random.new(seed)
  size = rng.between(2, 40)
  var links = List.filled_by(size - 1, i => (i + 1, rng.between(max(i - 4, 0), i)))
  for _ in 0..rng.below(6) { links.push((rng.below(size), rng.below(size))) }

  var text = "pieces {List.filled_by(size, n => "a{n} b{n}").join(" ")}\nneighbors a0+b0\n"
  for turn, (x, y) in links {
    if x != y { text.add("turn T{turn} (a{x} a{y}) (b{x} b{y})\n") }
  }

  home = rng.below(size)
  expect_plain_bottlenecks(description.parse(text + "glue a{home}+b{home}"))
}

test "it matches the plain version on larger made-up puzzles" (seed: u32) {
  expect_plain_bottlenecks(model.larger_design(seed, 100, 3000))
}
