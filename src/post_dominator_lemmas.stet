// Why `immediate` gives the immediate post-dominators. None of this is compiled.
//
// The tree never drops a true post-dominator from a node's ancestors, so no answer comes too late.
// Once a pass changes nothing, every ancestor is a true one, so no answer comes too soon.
part of post_dominators

// Whether one node can follow another.
spec fn is_edge(graph: [Successors], from: Int, to: Int) -> Bool {
  0 <= from < graph.size and (graph[from].0 == to or graph[from].1 == to)
}

// A path from the node has to go through one of its successors.
pub proof fn next_nodes_must_pass(graph: [Successors], from: Int, through: Int) {
  require 0 <= from < graph.size, from != through, must_pass(graph, from, through)
  claim must_pass(graph, graph[from].0, through) and must_pass(graph, graph[from].1, through)

  prove every length: Length {
    not can_end_without(graph, graph[from].0, through, length.steps)
      and not can_end_without(graph, graph[from].1, through, length.steps)
  } by {
    spec longer = Length { steps: max(length.steps, 0) + 1 }
    prove not can_end_without(graph, from, through, longer.steps)
  }
}

pub proof fn every_path_passes_the_end(graph: [Successors], node: Int) {
  claim must_pass(graph, node, graph.size)

  prove every length: Length { not can_end_without(graph, node, graph.size, length.steps) } by {
    no_path_avoids_the_end(graph, node, length.steps)
  }
}

proof fn no_path_avoids_the_end(graph: [Successors], node: Int, steps: Int) {
  claim not can_end_without(graph, node, graph.size, steps)
  decreases max(steps, 0)

  if 0 <= node < graph.size and steps > 0 {
    no_path_avoids_the_end(graph, graph[node].0, steps - 1)
    no_path_avoids_the_end(graph, graph[node].1, steps - 1)
  }
}

// Whether the nodes are those that can reach the end, each before one of its successors.
spec fn is_post_order(graph: [Successors], order: [Size]) -> Bool {
  order.size > 0
    and order[order.size - 1] == graph.size
    and (every j in 0..order.size {
      every i in 0..j { order[i] != order[j] }
    })
    and (every i in 0..order.size - 1 {
      any j in i + 1..order.size { is_edge(graph, order[i], order[j]) }
    })
    and every node in 0..graph.size {
      if order.has(graph[node].0) or order.has(graph[node].1) { order.has(node) }
    }
}

proof fn just_the_listed_can_end(graph: [Successors], order: [Size], node: Size) {
  require is_post_order(graph, order)
  claim order.has(node) == not must_pass(graph, node, nowhere)

  if order.find(node) is some(rank) {
    a_listed_node_can_end(graph, order, rank)
  } else {
    prove every length: Length { not can_end_without(graph, node, nowhere, length.steps) } by {
      no_other_node_can_end(graph, order, node, length.steps)
    }
  }
}

proof fn a_listed_node_can_end(graph: [Successors], order: [Size], rank: Int) {
  require is_post_order(graph, order), 0 <= rank < order.size
  claim every later in rank..order.size { not must_pass(graph, order[later], nowhere) }
  decreases order.size - rank

  if rank < order.size - 1 {
    a_listed_node_can_end(graph, order, rank + 1)
    if must_pass(graph, order[rank], nowhere) { next_nodes_must_pass(graph, order[rank], nowhere) }
  }
}

proof fn no_other_node_can_end(graph: [Successors], order: [Size], node: Size, steps: Int) {
  require is_post_order(graph, order), not order.has(node)
  claim not can_end_without(graph, node, nowhere, steps)
  decreases max(steps, 0)

  if node < graph.size and steps > 0 {
    no_other_node_can_end(graph, order, graph[node].0, steps - 1)
    no_other_node_can_end(graph, order, graph[node].1, steps - 1)
  }
}

spec fn Tree.has(self, node: Int) -> Bool { @parents.get(node) is some(some(_)) }

spec fn Tree.rank(self, node: Int) -> Size { @ranks.get(node) else 0 }

// Whether every other post-dominator of the node is the point, or a post-dominator of the point.
spec fn is_not_past(graph: [Successors], node: Int, point: Int) -> Bool {
  every other in nowhere..graph.size + 1 {
    if other != node and must_pass(graph, node, other) { must_pass(graph, point, other) }
  }
}

// Whether each node leads up to the end, and past none of its true post-dominators.
spec fn Tree.is_safe(self, graph: [Successors]) -> Bool {
  @parents.size == graph.size + 1
    and @ranks.size == graph.size + 1
    and @parents[graph.size] == graph.size
    and every node in 0..graph.size {
      if @parents[node] is some(parent) {
        @has(parent) and @rank(parent) > @rank(node) and is_not_past(graph, node, parent)
      }
    }
}

// Whether each node's rank is its place in the order, and the tree has no other nodes.
spec fn Tree.is_ranked_by(self, order: [Size]) -> Bool {
  (every rank in 0..order.size { @rank(order[rank]) == rank }) and every node in 0..@parents.size {
    if @has(node) { order.get(@rank(node)) == node }
  }
}

// Whether the one is the other, or an ancestor of it.
spec fn Tree.is_above(self, upper: Int, node: Int) -> Bool {
  claim if result { @rank(upper) >= @rank(node) }
  decreases Size.largest() - @rank(node)

  if upper == node { return true }
  @parents.get(node) is some(some(parent))
    and @rank(parent) > @rank(node)
    and @is_above(upper, parent)
}

// Whether the node's parent is above each successor that's in the tree.
spec fn Tree.is_settled(self, graph: [Successors], node: Int) -> Bool {
  0 <= node < graph.size
    and @parents.get(node) is some(some(parent))
    and (not @has(graph[node].0) or @is_above(parent, graph[node].0))
    and (not @has(graph[node].1) or @is_above(parent, graph[node].1))
}

spec fn Tree.is_finished(self, graph: [Successors]) -> Bool {
  @is_safe(graph) and every node in 0..graph.size {
    if @has(node) or @has(graph[node].0) or @has(graph[node].1) { @is_settled(graph, node) }
  }
}

proof fn above_is_transitive(tree: Tree, top: Int, middle: Int, node: Int) {
  require tree.is_above(top, middle), tree.is_above(middle, node)
  claim tree.is_above(top, node)
  decreases Size.largest() - tree.rank(node)

  if middle != node and tree.parents.get(node) is some(some(parent)) {
    above_is_transitive(tree, top, middle, parent)
  }
}

// So a node that's in the tree can reach the end.
proof fn post_dominators_rank_higher(graph: [Successors], tree: Tree, node: Int, other: Int) {
  require tree.is_safe(graph), tree.has(node)
  require nowhere <= other <= graph.size, must_pass(graph, node, other)
  claim other != nowhere and (other == node or tree.rank(other) > tree.rank(node))
  decreases Size.largest() - tree.rank(node)

  if node != graph.size and other != node and tree.parents[node] is some(parent) {
    post_dominators_rank_higher(graph, tree, parent, other)
  }
}

// Climbing from the lower of two nodes can't skip a post-dominator that they share.
proof fn climbing_is_safe(graph: [Successors], tree: Tree, lower: Int, higher: Int, parent: Int) {
  require tree.is_safe(graph), tree.has(lower), tree.has(higher), tree.parents[lower] == parent
  require lower != higher, tree.rank(lower) <= tree.rank(higher)
  claim every other in nowhere..graph.size + 1 {
    if must_pass(graph, lower, other) and must_pass(graph, higher, other) {
      must_pass(graph, parent, other)
    }
  } by {
    post_dominators_rank_higher(graph, tree, higher, other)
  }
}

proof fn no_path_avoids_an_ancestor(
  graph: [Successors],
  tree: Tree,
  node: Int,
  upper: Int,
  steps: Int,
) {
  require tree.is_finished(graph), not tree.has(node) or tree.is_above(upper, node)
  claim not can_end_without(graph, node, upper, steps)
  decreases max(steps, 0)

  if node != upper and 0 <= node < graph.size and steps > 0 {
    spec (a, b) = graph[node]
    if tree.parents[node] is some(parent) {
      // The ancestor is above the parent, and so above both successors.
      if tree.has(a) { above_is_transitive(tree, upper, parent, a) }
      if tree.has(b) { above_is_transitive(tree, upper, parent, b) }
    }

    no_path_avoids_an_ancestor(graph, tree, a, upper, steps - 1)
    no_path_avoids_an_ancestor(graph, tree, b, upper, steps - 1)
  }
}

proof fn a_finished_tree_is_right(graph: [Successors], tree: Tree, node: Int) {
  require tree.is_finished(graph), 0 <= node < graph.size
  claim is_immediate(graph, node, tree.parents[node] else graph.size)

  spec upper: Int = tree.parents[node] else nowhere
  prove every length: Length { not can_end_without(graph, node, upper, length.steps) } by {
    no_path_avoids_an_ancestor(graph, tree, node, upper, length.steps)
  }

  if tree.has(node) and must_pass(graph, node, nowhere) {
    post_dominators_rank_higher(graph, tree, node, nowhere)
  }
}
