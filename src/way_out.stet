// What it means for a kernel to have a way out from everywhere that its start leads to.
//
// The start is node 0, and the end is the node after the last one. A path may take either side of
// any branch.
import ./post_dominators { Successors, must_pass, nowhere }

// A path from the start, as the side that it takes at each node.
spec data Route { sides: [Bool] }

spec fn destination(graph: [Successors], sides: [Bool]) -> Int {
  is_first = sides.last() else return 0
  from = destination(graph, sides[..sides.size - 1])
  next = graph.get(from) else return from
  if is_first { next.0 } else { next.1 }
}

pub spec fn start_leads_to(graph: [Successors], node: Int) -> Bool {
  opaque

  any route: Route { destination(graph, route.sides) == node }
}

// Whether there's a path to the end from everywhere that the start leads to.
pub spec fn can_always_end(graph: [Successors]) -> Bool {
  every node in 0..graph.size {
    if start_leads_to(graph, node) { not must_pass(graph, node, nowhere) }
  }
}
