// Finds the shapes that there's no way around, by Hopcroft and Tarjan's depth-first search for the
// articulation points of a graph.
import ./graph { Graph, Shape, home }

// Without this shape, the atlas falls into parts. `cut_off` counts the shapes outside the largest.
pub data Bottleneck { shape: Shape, cut_off: Size }

const unvisited: u32 = 0xffff_ffff

// A shape on the search's path. The path can be as long as the atlas, so this is kept small.
type Visit {
  shape: u32,
  // The earliest visit that's linked to this shape, or to one that was found from it.
  earliest: u32,
  next_turn: u32 = 0,
  // The shapes that were found from this one and have no other way back, and their largest part.
  behind: u32 = 0,
  largest_part: u32 = 0,
}

// Returns the bottlenecks in no particular order.
pub fn find(graph: Graph) -> List<Bottleneck> {
  var found = List<Bottleneck>(), path = List<Visit>()
  var visit_order = List.filled(graph.shape_count, unvisited), visited: u32 = 1
  var visit = Visit { shape: home, earliest: 0 }
  visit_order[home] = 0
  loop {
    if visit.next_unvisited(graph, visit_order) is some(next) {
      path.push(visit)
      visit = Visit { shape: next, earliest: visited }
      visit_order[next] = visited
      visited += 1
      continue
    }

    cut_off = visit.cut_off(graph.shape_count)
    if cut_off > 0 { found.push(Bottleneck { shape: visit.shape, cut_off }) }

    finished = visit
    visit = path.pop() else return found
    visit.earliest = min(visit.earliest, finished.earliest)
    if finished.earliest >= visit_order[visit.shape] {
      part = visited - visit_order[finished.shape]
      visit.behind += part
      visit.largest_part = max(visit.largest_part, part)
    }
  }
}

// Goes on through the shape's links until one leads somewhere new.
inline fn Visit.next_unvisited(edit self, graph: Graph, visit_order: [u32]) -> u32? {
  links = graph.links_from(@shape)
  for turn in Int(@next_turn)..links.size {
    order = visit_order[links[turn]]
    if order == unvisited {
      @next_turn = u32(turn + 1)
      return links[turn]
    }

    @earliest = min(@earliest, order)
  }

  none
}

inline fn Visit.cut_off(self, shape_count: Size) -> Int {
  others = shape_count - 1
  others - max(Int(@largest_part), others - Int(@behind))
}
