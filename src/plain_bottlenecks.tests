import ./description
import ./model
import ./samples

// Takes each shape out in turn, and measures the parts that are left.
fn plain_find(graph: Graph) -> List<Bottleneck> {
  var found = List<Bottleneck>()
  for shape in 0..graph.shape_count {
    var seen = Set.of([shape]), parts = List<Int>()
    for first in 0..graph.shape_count {
      if not seen.add(first) { continue }
      var waiting: List<Int> = [first], size = 0
      while waiting.pop() is some(here) {
        size += 1
        for next in graph.links_from(here) {
          if seen.add(Int(next)) { waiting.push(Int(next)) }
        }
      }

      parts.push(size)
    }

    if parts.size > 1 {
      found.push(Bottleneck { shape, cut_off: parts.sorted()[..parts.size - 1].sum() })
    }
  }

  found
}

fn sorted_find(graph: Graph) -> List<Bottleneck> { find(graph).sorted_by(found => found.shape) }

// Makes a graph in which turn n swaps the two shapes of pair n.
fn graph_of(shape_count: Size, pairs: [(Int, Int)]) -> Graph {
  var graph = Graph { shape_count: 0, turn_count: pairs.size, links: [] }
  graph.grow_to(shape_count)
  for turn, (a, b) in pairs { graph.link(u32(a), turn, u32(b), turn) }
  graph
}

test "home can be a bottleneck, and a loop has none" {
  expect find(graph_of(4, [(0, 1), (0, 2), (0, 3)])) == [Bottleneck { shape: 0, cut_off: 2 }]
  expect find(graph_of(3, [(0, 1), (1, 2), (2, 0)])).is_empty()
}

type Parents = List<u8> where it.size <= 40  // The plain version takes cubic time on these graphs.

test "it matches the plain version on a tree with some extra links" (
  parents: Parents,
  extra: List<(u8, u8)>,
) {
  size = parents.size + 1
  var pairs = extra.first_items(3).map(((a, b)) => (Int(a) % size, Int(b) % size))
  for i, parent in parents { pairs.push((i + 1, Int(parent) % (i + 1))) }
  graph = graph_of(size, pairs)
  expect sorted_find(graph) == plain_find(graph)
}

test "it matches the plain version on any puzzle" (seed: u32) {
  graph = model.explored(model.random_design(seed)).graph
  expect sorted_find(graph) == plain_find(graph)
}

test "it matches the plain version on the Bicube" {
  graph = model.explored(description.parse(samples.bicube())).graph
  expect sorted_find(graph) == plain_find(graph)
}
