// How far each shape of a whole atlas is from home, which `list` prints.
import ./graph { Graph, home }

const unreached: u32 = 0xffff_ffff

// Returns the fewest turns between each shape and home.
pub fn of(graph: Graph) -> List<u32> {
  require graph.shape_count + 1 < unreached
  claim has_no_shortcut(graph, result)

  var distances = List.filled(graph.shape_count, unreached)

  // The spare place is for a shape that's written, but not kept, once the queue is full.
  var queue = List.filled(graph.shape_count + 1, u32(home)), head = 0, tail = 1
  spec var place = List.filled(graph.shape_count, 0)  // where each reached shape is in the queue
  distances[home] = 0
  while head < tail {
    invariant 0 <= head <= tail <= queue.size
      and distances.size == graph.shape_count
      and place.size == distances.size
    invariant distances[home] == 0
    invariant is_queued(distances, queue, tail, place)
    invariant if head < tail {
      every i in 0..tail { distances[queue[i]] <= distances[queue[head]] + 1 }
    }

    invariant every i in 0..head { is_settled(graph, distances, queue[i], graph.turn_count) }

    shape = Int(queue[head])
    head += 1
    further = distances[shape] + 1

    // Whether a shape is new is too hard to predict, so this has no branch.
    for turn, next in graph.links_from(shape) {
      invariant head <= tail <= queue.size
        and distances.size == graph.shape_count
        and place.size == distances.size
      invariant distances[home] == 0
        and queue[head - 1] == shape
        and distances[shape] + 1 == further
      invariant is_queued(distances, queue, tail, place)
      invariant every i in 0..tail { distances[queue[i]] <= further }
      invariant every i in 0..head - 1 { is_settled(graph, distances, queue[i], graph.turn_count) }
      invariant is_settled(graph, distances, shape, turn)

      known = distances[next]
      distances[next] = min(known, further)
      queue[tail] = next
      spec place = if known == unreached { place.with_item_at(next, tail) } else { place }
      tail += Int(known == unreached)
    }
  }

  distances
}

// The queue has each shape that has been reached, nearest first.
spec fn is_queued(distances: [u32], queue: [u32], tail: Int, place: [Int]) -> Bool {
  tail <= queue.size
    and place.size == distances.size
    and every i in 0..tail { queue[i] < distances.size and distances[queue[i]] <= i }
    and every j in 0..tail {
      every i in 0..j { distances[queue[i]] <= distances[queue[j]] }
    }
    and every shape, distance in distances {
      distance == unreached or (0 <= place[shape] < tail and queue[place[shape]] == shape)
    }
}

// None of a shape's first few turns leads more than one step further from home.
spec fn is_settled(graph: Graph, distances: [u32], shape: Int, turns: Int) -> Bool {
  0 <= shape < distances.size and every turn in 0..turns {
    graph.after(shape, turn) < distances.size
      and distances[graph.after(shape, turn)] <= distances[shape] + 1
  }
}

// Home is at distance 0, and no turn leads more than one step further from it.
pub spec fn has_no_shortcut(graph: Graph, distances: [u32]) -> Bool {
  distances.size == graph.shape_count
    and distances.size > 0
    and distances[home] == 0
    and every shape, distance in distances {
      distance == unreached or is_settled(graph, distances, shape, graph.turn_count)
    }
}
