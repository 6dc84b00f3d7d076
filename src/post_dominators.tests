import random

expect immediate([]) == []

test "the two sides of a branch meet after it" {
  expect immediate([(1, 2), (3, 3), (3, 3), (4, 4)]) == [3, 3, 3, 4]
}

test "a loop's two exits meet where both lead" {
  expect immediate([(1, 3), (2, 4), (0, 0), (4, 4), (5, 5)]) == [4, 4, 0, 4, 5]
}

test "a loop can have two entrances" {
  expect immediate([(1, 2), (2, 2), (1, 3), (4, 4)]) == [2, 2, 3, 4]
}

test "a side that never ends doesn't move the meeting point" {
  expect immediate([(1, 2), (1, 1), (3, 3)]) == [2, 3, 3]
}

// The plain version follows the definition, by seeing whether the end can be reached without a
// node.
fn reaches_end(graph: [Successors], from: Int, without: Int?) -> Bool {
  var seen = Set<Int>(), pending: List<Int> = [from]
  while pending.pop() is some(node) {
    if node == without or seen.has(node) { continue }
    if node == graph.size { return true }
    seen.add(node)
    pending.extend([graph[node].0, graph[node].1])
  }

  false
}

fn plain_immediate(graph: [Successors], node: Int) -> Int {
  if not reaches_end(graph, node, none) { return graph.size }

  unavoidable = List
    .filled_by(graph.size + 1, other => other)
    .filter(other => other != node and not reaches_end(graph, node, other))

  unavoidable.first_where(first => unavoidable.all(later => not reaches_end(graph, first, later)))
    else panic("a node's post-dominators form a chain")
}

fn agrees_with_definition(graph: [Successors]) -> Bool {
  immediate(graph) == List.filled_by(graph.size, node => Size(plain_immediate(graph, node)))
}

test "it follows the definition on every graph of three nodes" {
  for digits in 0..4096 {
    graph =
      List<Successors>.filled_by(3, i => ((digits >> (4 * i)) & 3, (digits >> (4 * i + 2)) & 3))
    expect agrees_with_definition(graph)
  }
}

test "it follows the definition on tangled graphs" (seed: u32) {
  var rng = random.new(seed), graph = List<Successors>()
  size = rng.below(40)
  for node in 0..size {
    a = if rng.chance(0.8) { node + 1 } else { rng.below(size + 1) }
    b = if rng.chance(0.6) { a } else { rng.below(size + 1) }
    graph.push(if rng.chance(0.5) { (a, b) } else { (b, a) })
  }

  expect agrees_with_definition(graph)
}
