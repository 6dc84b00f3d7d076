// Finds a loop that a path from the start can enter, and that none can leave.
//
// The start is node 0, and the end is the node after the last one. A path may take either side of
// any branch.
import graph { Graph }
import ./post_dominators { Successors, must_pass, nowhere }

// A path from the start, as the side that it takes at each node.
spec data Route { sides: [Bool] }

spec fn destination(graph: [Successors], sides: [Bool]) -> Int {
  is_first = sides.last() else return 0
  from = destination(graph, sides[..sides.size - 1])
  next = graph.get(from) else return from
  if is_first { next.0 } else { next.1 }
}

pub spec fn start_leads_to(graph: [Successors], node: Int) -> Bool {
  opaque

  any route: Route { destination(graph, route.sides) == node }
}

// Whether there's a path to the end from everywhere that the start leads to.
pub spec fn can_always_end(graph: [Successors]) -> Bool {
  every node in 0..graph.size {
    if start_leads_to(graph, node) { not must_pass(graph, node, nowhere) }
  }
}

// Returns the lowest node that the start leads to, and that can be reached again from everywhere
// that it leads, unless that's the end. Its time is in proportion to the graph's size.
pub fn first_closed_loop(graph: [Successors]) -> Size? {
  require graph.all(((a, b)) => a <= graph.size and b <= graph.size)
  claim (result is none) == can_always_end(graph)

  (is_reached, can_end) = (reached_from_start(graph), post_dominators.can_end(graph))
  if every node in 0..graph.size { can_end[node] or not is_reached[node] } { return none }
  lowest_in_closed_loop(graph, is_reached)
}

// Returns a flag for each node, and one for the end.
fn reached_from_start(graph: [Successors]) -> List<Bool> {
  claim result.size == graph.size + 1
  claim every node in 0..graph.size { result[node] == start_leads_to(graph, node) }

  var is_reached = List.filled(graph.size + 1, false), waiting: List<Size> = [0]
  while waiting.pop() is some(node) {
    invariant every other in 0..graph.size {
      if is_reached[other] { start_leads_to(graph, other) }
    }

    invariant every from in 0..graph.size {
      every to in [graph[from].0, graph[from].1] {
        if is_reached[from] { is_reached.get(to) == true or waiting.has(to) }
      }
    }

    proof paths_go_on(graph, node)
    if not is_reached[node] and graph.get(node) is some((a, b)) { waiting.extend([a, b]) }
    is_reached[node] = true
  }

  prove every node in 0..graph.size {
    if start_leads_to(graph, node) { is_reached[node] }
  } by {
    prove every route: Route { is_reached.get(destination(graph, route.sides)) == true } by {
      no_path_leaves(graph, is_reached, route.sides)
    }
  }

  is_reached
}

// A closed loop is a strongly connected component that no edge leaves.
fn lowest_in_closed_loop(graph: [Successors], is_reached: [Bool]) -> Size {
  var edges = Graph.of(graph, (edit built, (a, b)) => built.add_all([a, b]))
  edges.end_node()
  components = edges.strongly_connected_components()
  labels = components.labels

  var has_exit = List.filled(components.count, false)
  for node, (a, b) in graph {
    if labels[a] != labels[node] or labels[b] != labels[node] { has_exit[labels[node]] = true }
  }

  for node in 0..graph.size {
    if is_reached[node] and not has_exit[labels[node]] { return node }
  }

  panic("a path that can't end comes to a closed loop")
}

pub proof fn paths_go_on(graph: [Successors], from: Int) {
  require start_leads_to(graph, from)
  claim if graph.get(from) is some((a, b)) { start_leads_to(graph, a) and start_leads_to(graph, b) }

  prove every route: Route {
    if destination(graph, route.sides) == from and graph.get(from) is some((a, b)) {
      start_leads_to(graph, a) and start_leads_to(graph, b)
    }
  } by {
    spec first = Route { sides: route.sides + [true] }
    spec second = Route { sides: route.sides + [false] }
    prove destination(graph, first.sides) == graph[from].0
    prove destination(graph, second.sides) == graph[from].1
  }
}

proof fn no_path_leaves(graph: [Successors], is_reached: [Bool], sides: [Bool]) {
  require is_reached.size == graph.size + 1, is_reached[0]
  require every from in 0..graph.size {
    if is_reached[from] {
      is_reached.get(graph[from].0) == true and is_reached.get(graph[from].1) == true
    }
  }

  claim is_reached.get(destination(graph, sides)) == true
  decreases sides.size

  if not sides.is_empty() { no_path_leaves(graph, is_reached, sides[..sides.size - 1]) }
}
