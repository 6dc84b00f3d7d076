// Finds where the paths from an instruction have to meet again.
//
// A node's post-dominators are the other nodes that lie on every path from it to the end, and the
// immediate one is the first of those that such a path meets. This is the method of Cooper, Harvey
// and Kennedy's "A Simple, Fast Dominance Algorithm", run on the reversed graph. It works for any
// graph, including one whose loops have several entrances.
part post_dominator_lemmas

// The two nodes that can follow a node. They're the same unless it's a branch.
pub type Successors = (Size, Size)

// Whether some path of at most this many steps goes from a node to the end, and misses another
// node.
spec fn can_end_without(graph: [Successors], from: Int, avoided: Int, steps: Int) -> Bool {
  decreases max(steps, 0)

  if from == avoided { return false }
  if not 0 <= from < graph.size { return from == graph.size }
  steps > 0
    and (can_end_without(graph, graph[from].0, avoided, steps - 1)
      or can_end_without(graph, graph[from].1, avoided, steps - 1))
}

spec data Length { steps: Int }

// Whether every path from a node to the end goes through another, or starts at it.
pub spec fn must_pass(graph: [Successors], from: Int, through: Int) -> Bool {
  opaque

  every length: Length { not can_end_without(graph, from, through, length.steps) }
}

// No path goes through this, so a node that must pass it has no path to the end.
pub const nowhere = -1

// Whether the point is the node's immediate post-dominator, or else the end if it has none.
pub spec fn is_immediate(graph: [Successors], node: Int, point: Int) -> Bool {
  if must_pass(graph, node, nowhere) { return point == graph.size }
  0 <= point <= graph.size
    and point != node
    and must_pass(graph, node, point)
    and is_not_past(graph, node, point)
}

// Returns each node's immediate post-dominator. The end is the node after the last one,
// `graph.size`. A node that has no path to the end is given the end.
pub fn immediate(graph: [Successors]) -> List<Size> {
  require graph.all(((a, b)) => a <= graph.size and b <= graph.size)
  claim result.size == graph.size
  claim every node in 0..graph.size { is_immediate(graph, node, result[node]) }

  end = graph.size
  order = post_order_from_end(graph)
  var tree = Tree { parents: List.filled(end + 1, none), ranks: List.filled(end + 1, 0) }
  for rank, node in order {
    invariant every earlier in 0..rank { tree.rank(order[earlier]) == earlier }

    tree.ranks[node] = rank
  }

  tree.parents[end] = end

  var has_changed = true
  while has_changed {
    invariant tree.is_safe(graph) and tree.is_ranked_by(order)
    invariant has_changed or tree.is_finished(graph)

    has_changed = false
    for rank, node in reverse order[..order.size - 1] {
      invariant tree.is_safe(graph) and tree.is_ranked_by(order)
      invariant every later in rank..order.size { tree.has(order[later]) }
      invariant has_changed
        or every later in rank..order.size - 1 { tree.is_settled(graph, order[later]) }

      parent = tree.meeting_point(proof_only(graph), graph[node])
      prove is_not_past(graph, node, parent) by {
        prove every other in nowhere..graph.size + 1 {
          if other != node and must_pass(graph, node, other) { must_pass(graph, parent, other) }
        } by {
          next_nodes_must_pass(graph, node, other)
        }
      }

      prove tree.rank(parent) > tree.rank(node)
      spec before = tree
      has_changed = has_changed or tree.parents[node] != parent
      tree.parents[node] = parent
      prove has_changed or identical(tree, before)
    }
  }

  prove every node in 0..end { is_immediate(graph, node, tree.parents[node] else end) } by {
    a_finished_tree_is_right(graph, tree, node)
  }

  tree.parents[..end].map(parent => parent else end)
}

// Returns whether each node has a path to the end.
pub fn can_end(graph: [Successors]) -> List<Bool> {
  claim result.size == graph.size + 1
  claim every node in 0..graph.size { result[node] == not must_pass(graph, node, nowhere) }

  order = post_order_from_end(graph)
  var is_listed = List.filled(graph.size + 1, false)
  for rank, node in order {
    invariant every other in 0..graph.size { is_listed[other] == order[..rank].has(other) }

    is_listed[node] = true
  }

  prove every node in 0..graph.size { order.has(node) == not must_pass(graph, node, nowhere) } by {
    just_the_listed_can_end(graph, order, node)
  }

  is_listed
}

// The best guess so far at each node's immediate post-dominator, which always has a higher rank.
type Tree { parents: List<Size?>, ranks: List<Size> }

// Returns the nearest common ancestor of the successors that are in the tree so far.
fn Tree.meeting_point(self, graph: ProofOnly<[Successors]>, successors: Successors) -> Size {
  proved require @is_safe(graph), @has(successors.0) or @has(successors.1)
  claim @has(result)
  claim not @has(successors.0) or @is_above(result, successors.0)
  claim not @has(successors.1) or @is_above(result, successors.1)
  claim every other in nowhere..graph.size + 1 {
    if must_pass(graph, successors.0, other) and must_pass(graph, successors.1, other) {
      must_pass(graph, result, other)
    }
  }

  var a = successors.0, b = successors.1
  if @parents[a] is none { return b }
  if @parents[b] is none { return a }

  while a != b {
    // Each has only climbed from its successor, and past no post-dominator that they share.
    invariant @has(a) and @has(b) and @is_above(a, successors.0) and @is_above(b, successors.1)
    invariant every other in nowhere..graph.size + 1 {
      if must_pass(graph, successors.0, other) and must_pass(graph, successors.1, other) {
        must_pass(graph, a, other) and must_pass(graph, b, other)
      }
    }

    if @ranks[a] < @ranks[b] {
      parent = @parent(a)
      proof climbing_is_safe(graph, self, a, b, parent)
      proof above_is_transitive(self, parent, a, successors.0)
      a = parent
    } else {
      parent = @parent(b)
      proof climbing_is_safe(graph, self, b, a, parent)  // As above, with the two swapped.
      proof above_is_transitive(self, parent, b, successors.1)
      b = parent
    }
  }

  a
}

fn Tree.parent(self, node: Size) -> Size {
  @parents[node] else panic("a node's ancestors join the tree before it does")
}

// Lists the nodes that can reach the end, as a depth-first search backward from the end finishes
// with them. So the end comes last.
fn post_order_from_end(graph: [Successors]) -> List<Size> {
  claim is_post_order(graph, result)

  end = graph.size
  var unvisited_predecessors = List.filled(end + 1, List<Size>())
  for node, (a, b) in graph {
    unvisited_predecessors[a].push(node)
    if b != a { unvisited_predecessors[b].push(node) }
  }

  var is_seen = List.filled(end, false), path: List<Size> = [end], order = List<Size>()
  while path.last() is some(node) {
    invariant every to in 0..end + 1 {
      every from in unvisited_predecessors[to] { is_edge(graph, from, to) }
    }

    invariant every from in 0..end {
      every to in [graph[from].0, graph[from].1] {
        to <= end and (is_seen[from] or unvisited_predecessors[to].has(from))
      }
    }

    invariant every done in order { done <= end and unvisited_predecessors[done].is_empty() }
    invariant every other in 0..end { is_seen[other] == (order.has(other) or path.has(other)) }
    invariant if path.is_empty() {
      order.last() == end
    } else {
      path[0] == end and not order.has(end)
    }

    invariant every i in 1..path.size { is_edge(graph, path[i], path[i - 1]) }
    invariant every j in 0..path.size {
      not order.has(path[j]) and every i in 0..j { path[i] != path[j] }
    }

    invariant every i in 0..order.size {
      order[i] == end
        or (any j in i + 1..order.size { is_edge(graph, order[i], order[j]) })
        or any later in path { is_edge(graph, order[i], later) }
    }

    if unvisited_predecessors[node].pop() is some(predecessor) {
      if not is_seen[predecessor] { path.push(predecessor) }
      is_seen[predecessor] = true
    } else {
      order.push(node)
      _ = path.pop()
    }
  }

  order
}
