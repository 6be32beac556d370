// The plain version of bottlenecks.stet, by Hopcroft and Tarjan's depth-first search for the
// articulation points of a graph. It's tested in turn against taking each shape out.
import ./description
import ./graph { Graph, Shape, home }
import ./made_up
import ./program
import ./samples

// Without this shape, the atlas falls into parts. `cut_off` counts the shapes outside the largest.
pub data Bottleneck { shape: Shape, cut_off: Size }

const unvisited: u32 = 0xffff_ffff

// A shape on the search's path. The path can be as long as the atlas, so this is kept small.
type Visit {
  shape: u32,
  // The earliest visit that's linked to this shape, or to one that was found from it.
  earliest: u32,
  next_turn: u32 = 0,
  // The shapes that were found from this one and have no other way back, and their largest part.
  behind: u32 = 0,
  largest_part: u32 = 0,
}

// Returns the bottlenecks in no particular order.
pub fn find(graph: Graph) -> List<Bottleneck> {
  var found = List<Bottleneck>(), path = List<Visit>()
  var visit_order = List.filled(graph.shape_count, unvisited), visited: u32 = 1
  var visit = Visit { shape: home, earliest: 0 }
  visit_order[home] = 0
  loop {
    if visit.next_unvisited(graph, visit_order) is some(next) {
      path.push(visit)
      visit = Visit { shape: next, earliest: visited }
      visit_order[next] = visited
      visited += 1
      continue
    }

    cut_off = visit.cut_off(graph.shape_count)
    if cut_off > 0 { found.push(Bottleneck { shape: visit.shape, cut_off }) }

    finished = visit
    visit = path.pop() else return found
    visit.earliest = min(visit.earliest, finished.earliest)
    if finished.earliest >= visit_order[visit.shape] {
      part = visited - visit_order[finished.shape]
      visit.behind += part
      visit.largest_part = max(visit.largest_part, part)
    }
  }
}

// Goes on through the shape's links until one leads somewhere new.
inline fn Visit.next_unvisited(edit self, graph: Graph, visit_order: [u32]) -> u32? {
  links = graph.links_from(@shape)
  for turn in Int(@next_turn)..links.size {
    order = visit_order[links[turn]]
    if order == unvisited {
      @next_turn = u32(turn + 1)
      return links[turn]
    }

    @earliest = min(@earliest, order)
  }

  none
}

inline fn Visit.cut_off(self, shape_count: Size) -> Int {
  others = shape_count - 1
  others - max(Int(@largest_part), others - Int(@behind))
}

// Takes each shape out in turn, and measures the parts that are left.
fn plain_find(graph: Graph) -> List<Bottleneck> {
  var found = List<Bottleneck>()
  for shape in 0..graph.shape_count {
    var seen = Set.of([shape]), parts = List<Int>()
    for first in 0..graph.shape_count {
      if not seen.add(first) { continue }
      var waiting: List<Int> = [first], size = 0
      while waiting.pop() is some(here) {
        size += 1
        for next in graph.links_from(here) {
          if seen.add(Int(next)) { waiting.push(Int(next)) }
        }
      }

      parts.push(size)
    }

    if parts.size > 1 {
      found.push(Bottleneck { shape, cut_off: parts.sorted()[..parts.size - 1].sum() })
    }
  }

  found
}

fn sorted_find(graph: Graph) -> List<Bottleneck> { find(graph).sorted_by(found => found.shape) }

// Makes a graph in which turn n swaps the two shapes of pair n.
fn graph_of(shape_count: Size, pairs: [(Int, Int)]) -> Graph {
  var graph = Graph { shape_count: 0, turn_count: pairs.size, links: [] }
  graph.grow_to(shape_count)
  for turn, (a, b) in pairs { graph.link(u32(a), turn, u32(b), turn) }
  graph
}

test "home can be a bottleneck, and a loop has none" {
  expect find(graph_of(4, [(0, 1), (0, 2), (0, 3)])) == [Bottleneck { shape: 0, cut_off: 2 }]
  expect find(graph_of(3, [(0, 1), (1, 2), (2, 0)])).is_empty()
}

type Parents = List<u8> where it.size <= 40  // The plain version takes cubic time on these graphs.

test "it matches the plain version on a tree with some extra links" (
  parents: Parents,
  extra: List<(u8, u8)>,
) {
  size = parents.size + 1
  var pairs = extra.first_items(3).map(((a, b)) => (Int(a) % size, Int(b) % size))
  for i, parent in parents { pairs.push((i + 1, Int(parent) % (i + 1))) }
  graph = graph_of(size, pairs)
  expect sorted_find(graph) == plain_find(graph)
}

test "it matches the plain version on any puzzle" (seed: u32) {
  graph = program.atlas_of(made_up.any_design(seed)).graph
  expect sorted_find(graph) == plain_find(graph)
}

test "it matches the plain version on the Bicube" {
  graph = program.atlas_of(description.parse(samples.bicube())).graph
  expect sorted_find(graph) == plain_find(graph)
}
