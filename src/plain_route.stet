// The plain version of a route home, which reads it from a whole atlas. Only tests call it, to
// check the routes that users get from tree.stet and way_home.stet. It isn't in a .tests file,
// where its claims wouldn't be proved.
import ./atlas_distances { has_no_shortcut }
import ./graph { Graph, Shape, home }

// Returns the turns of a shortest route from a shape to home. Where there's a choice, it takes the
// turn that was described first.
pub fn find(graph: Graph, distances: [u32], start: Shape) -> List<Size> {
  claim graph.is_route(result) and graph.walk(start, result) == home
  claim result.size <= (distances.get(start) else 0)

  var route = List<Size>(), shape = start
  while shape != home {
    invariant route.size + (distances.get(shape) else 0) <= (distances.get(start) else 0)

    links = graph.links_from(shape)
    turn = links.find_where(next => distances[next] < distances[shape])
      else panic("every link has one that leads back")
    route.push(turn)
    shape = links[turn]
  }

  route
}

// No route home has fewer turns than the one that's found.
pub proof fn route_is_shortest(graph: Graph, distances: [u32], start: Shape, other: [Size]) {
  require graph.is_reversible(), has_no_shortcut(graph, distances), start < graph.shape_count
  require graph.is_route(other), graph.walk(start, other) == home
  claim find(graph, distances, start).size <= other.size

  each_turn_gains_one_at_most(graph, distances, start, other)
}

proof fn each_turn_gains_one_at_most(graph: Graph, distances: [u32], start: Shape, route: [Size]) {
  require graph.is_reversible(), has_no_shortcut(graph, distances), start < graph.shape_count
  require graph.is_route(route)
  claim 0 <= graph.walk(start, route) < graph.shape_count
  claim distances[start] <= distances[graph.walk(start, route)] + route.size

  if route.size > 0 {
    each_turn_gains_one_at_most(graph, distances, start, route[..route.size - 1])
  }
}
