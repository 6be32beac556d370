// How far each shape is from home, and the way back.
import ./graph { Graph, Shape, home }

const unreached: u32 = 0xffff_ffff

// Returns the fewest turns between each shape and home.
pub fn distances(graph: Graph) -> List<u32> {
  var distances = List.filled(graph.shape_count, unreached)

  // The spare place is for a shape that's written, but not kept, once the queue is full.
  var queue = List.filled(graph.shape_count + 1, u32(home)), head = 0, tail = 1
  distances[home] = 0
  while head < tail {
    shape = Int(queue[head])
    head += 1
    further = distances[shape] + 1

    // Whether a shape is new is too hard to predict, so this has no branch.
    for next in graph.links_from(shape) {
      known = distances[next]
      distances[next] = min(known, further)
      queue[tail] = next
      tail += Int(known == unreached)
    }
  }

  distances
}

// Returns the turns of a shortest route from a shape to home. Where there's a choice, it takes the
// turn that was described first.
pub fn route_home(graph: Graph, distances: [u32], start: Shape) -> List<Size> {
  var route = List<Size>(), shape = start
  while shape != home {
    links = graph.links_from(shape)
    turn = links.find_where(next => distances[next] < distances[shape])
      else panic("every link has one that leads back")
    route.push(turn)
    shape = links[turn]
  }

  route
}

pub fn greatest(distances: [u32]) -> Size { distances.max() else panic("home is always a shape") }
