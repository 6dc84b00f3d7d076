// Finds where the paths from an instruction have to meet again.
//
// A node's post-dominators are the other nodes that lie on every path from it to the end, and the
// immediate one is the first of those that such a path meets. This is the method of Cooper, Harvey
// and Kennedy's "A Simple, Fast Dominance Algorithm", run on the reversed graph. It works for any
// graph, including one whose loops have several entrances.

// The two nodes that can follow a node. They're the same unless it's a branch.
pub type Successors = (Size, Size)

// Returns each node's immediate post-dominator. The end is the node after the last one,
// `graph.size`. A node that has no path to the end is given the end.
pub fn immediate(graph: [Successors]) -> List<Size> {
  require graph.all(((a, b)) => a <= graph.size and b <= graph.size)

  end = graph.size
  order = post_order_from_end(graph)
  var tree = Tree { parents: List.filled(end + 1, none), ranks: List.filled(end + 1, 0) }
  for rank, node in order { tree.ranks[node] = rank }
  tree.parents[end] = end

  var has_changed = true
  while has_changed {
    has_changed = false
    for node in reverse order[..order.size - 1] {
      parent = tree.meeting_point(graph[node])
      has_changed = has_changed or tree.parents[node] != parent
      tree.parents[node] = parent
    }
  }

  tree.parents[..end].map(parent => parent else end)
}

// The best guess so far at each node's immediate post-dominator, which always has a higher rank.
type Tree { parents: List<Size?>, ranks: List<Size> }

// Returns the nearest common ancestor of the successors that are in the tree so far.
fn Tree.meeting_point(self, successors: Successors) -> Size {
  var a = successors.0, b = successors.1
  if @parents[a] is none { return b }
  if @parents[b] is none { return a }

  while a != b {
    if @ranks[a] < @ranks[b] { a = @parent(a) } else { b = @parent(b) }
  }

  a
}

fn Tree.parent(self, node: Size) -> Size {
  @parents[node] else panic("a node's ancestors join the tree before it does")
}

// Lists the nodes that can reach the end, as a depth-first search backward from the end finishes
// with them. So the end comes last.
fn post_order_from_end(graph: [Successors]) -> List<Size> {
  end = graph.size
  var unvisited_predecessors = List.filled(end + 1, List<Size>())
  for node, (a, b) in graph {
    unvisited_predecessors[a].push(node)
    if b != a { unvisited_predecessors[b].push(node) }
  }

  var is_seen = List.filled(end, false), path: List<Size> = [end], order = List<Size>()
  while path.last() is some(node) {
    if unvisited_predecessors[node].pop() is some(predecessor) {
      if not is_seen[predecessor] { path.push(predecessor) }
      is_seen[predecessor] = true
    } else {
      order.push(node)
      _ = path.pop()
    }
  }

  order
}
