// The paths that lanes can take through a kernel, in the terms that the warp's proofs use. None of
// this is compiled.
part of kernel

spec fn is_node_for(
  node: Successors,
  instruction: Instruction,
  at: Int,
  branches: [Branch],
) -> Bool {
  match instruction {
    :compute(_) => node.0 == at + 1 and node.1 == at + 1
    :jump(to) => node == (to, to)
    :branch(index) =>
      branches.get(index) is some(branch) and node == (branch.if_true, branch.if_false)
  }
}

pub spec fn Kernel.is_immediate_post_dominator(self, of: Int, point: Int) -> Bool {
  post_dominators.is_immediate(@graph, of, point)
}

// Whether a lane at one position can't finish without coming to the other.
internal spec fn Kernel.must_pass(self, from: Int, through: Int) -> Bool {
  post_dominators.must_pass(@graph, from, through)
}

internal spec fn Kernel.start_leads_to(self, at: Int) -> Bool { way_out.start_leads_to(@graph, at) }

// Returns what the lanes that part at a branch can't finish without passing. That's its rejoin
// point, or `nowhere` if they can never finish.
internal spec fn Kernel.goal_of(self, index: Int) -> Int {
  branch = @branches.get(index) else return nowhere
  if @must_pass(branch.at, nowhere) { nowhere } else { @meeting_points[branch.at] }
}

// Whether lanes that went from one position to the other can't have gone past the rejoin point.
internal spec fn Kernel.stays_before(self, from: Int, to: Int, rejoin: Int) -> Bool {
  (if @must_pass(from, rejoin) { @must_pass(to, rejoin) })
    and if @must_pass(from, nowhere) { @must_pass(to, nowhere) }
}

internal proof fn a_step_stays_before(kernel: Kernel, from: Position, to: Position, rejoin: Int) {
  require kernel.leads(from, to), from != rejoin
  claim kernel.stays_before(from, to, rejoin)

  if kernel.must_pass(from, rejoin) {
    post_dominators.next_nodes_must_pass(kernel.graph, from, rejoin)
  }
}

internal proof fn a_straight_run_stays_before(
  kernel: Kernel,
  from: Position,
  to: Position,
  rejoin: Int,
) {
  require from <= to <= kernel.code.size,
    every at in from..to { kernel.leads(at, at + 1) and at != rejoin }
  claim kernel.stays_before(from, to, rejoin)
  decreases to - from

  if from < to {
    a_step_stays_before(kernel, from, from + 1, rejoin)
    a_straight_run_stays_before(kernel, from + 1, to, rejoin)
  }
}

// Both sides of a branch are bound for its goal, which comes no later than the goal of an outer
// one.
internal proof fn the_sides_meet_first(kernel: Kernel, index: Size, outer: Int) {
  require index < kernel.branches.size, nowhere <= outer <= kernel.code.size

  spec branch = kernel.branches[index]
  spec goal = kernel.goal_of(index)

  require branch.at != outer, kernel.must_pass(branch.at, outer)

  claim kernel.must_pass(branch.if_true, goal) and kernel.must_pass(branch.if_false, goal)
  claim kernel.must_pass(goal, outer)

  post_dominators.next_nodes_must_pass(kernel.graph, branch.at, goal)
}

// No lane that was bound for a branch's goal comes to its rejoin point, unless they're the same.
internal proof fn goals_are_rejoin_points(kernel: Kernel, index: Size) {
  require index < kernel.branches.size

  spec rejoin = kernel.meeting_points[kernel.branches[index].at]
  spec goal = kernel.goal_of(index)
  claim rejoin <= kernel.code.size and (goal == rejoin or goal == nowhere)
  claim kernel.must_pass(rejoin, goal) == (goal == rejoin)
  claim kernel.must_pass(goal, goal)
}

internal proof fn lanes_finish_at_the_end(kernel: Kernel, through: Int) {
  claim kernel.must_pass(0, kernel.code.size)
  claim kernel.must_pass(kernel.code.size, through) == (through == kernel.code.size)

  post_dominators.every_path_passes_the_end(kernel.graph, 0)
}

internal proof fn every_step_keeps_a_way_out(kernel: Kernel, from: Position, to: Position) {
  require to == 0 or (kernel.start_leads_to(from) and kernel.leads(from, to))
  claim kernel.start_leads_to(to) and not kernel.must_pass(to, nowhere)

  if to != 0 { way_out.paths_go_on(kernel.graph, from) }
}
