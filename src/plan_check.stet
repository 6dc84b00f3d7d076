// Checks that a plan takes lanes the way that its kernel would, and counts each instruction once.
//
// Nothing is proved about how the planner gets there. Every plan has to pass this check, and the
// proofs about the warp start from it. It doesn't look at what the ops compute, except that
// a load or a store has to use the addresses that the lanes were last grouped by.
part of plan

pub fn Plan.follows(self, kernel: Kernel) -> Bool {
  claim never panics

  @row_count >= kernel.register_count
    and @entries.size == kernel.code.size + 1
    and @entries[kernel.code.size] is none
    and @landmarks.size == @ops.size
    and (every at in 0..kernel.code.size { @entry_follows(at) })
    and (every number in 0..@ops.size { @op_follows(kernel, number) })
    and (@ops.is_empty() or kernel.branches.all(branch => @is_head(kernel.rejoin_point(branch))))
}

// Lanes can only rejoin at a head, and the kernel's end counts as one.
pub fn Plan.is_head(self, at: Position) -> Bool {
  @entries.get(at) is not some(none) or at + 1 == @entries.size
}

pub fn Plan.entry_follows(self, at: Position) -> Bool {
  some(some(entry)) = @entries.get(at) else return true
  some(landmark) = @landmarks.get(entry.op) else return false
  landmark.at == at and landmark.reach == entry.reach and entry.reach > 0 and landmark.aimed is none
}

pub fn Plan.op_follows(self, kernel: Kernel, number: Size) -> Bool {
  (some(op), some(here)) = (@ops.get(number), @landmarks.get(number)) else return false
  steps = Int(op.action.steps())
  end = here.at + steps
  if end > kernel.code.size or here.reach > max_trace_size { return false }

  // An op may count several instructions, but only the last can do more than compute.
  if steps > 0 and not @only_computes(kernel, here.at, end - 1) { return false }
  if op.action is :jump(link) {
    return here.reach == steps
      and link.to == (if steps == 0 { here.at } else { kernel.only_successor(end - 1) })
      and @entries.get(link.to) == some(link.entry)
  }

  some(next) = @landmarks.get(number + 1) else return false
  if here.reach != steps + next.reach or next.aimed != op.aim_after(here.aimed) { return false }
  if op.action is :load(_) | :store(_) and here.aimed != op.a { return false }
  if steps == 0 { return next.at == here.at and not op.action.can_pause() }
  if next.reach > 0 and (next.at != end or @is_head(next.at)) { return false }

  if op.action.exit() is some(exit) { return @exit_follows(kernel, exit, end - 1, next.at) }
  next.at == kernel.only_successor(end - 1) and match op.action {
    :load(access) | :store(access) | :look_up(access) => access.at == end - 1
    :repeat(_, escape_loop) => {
      next.reach == 0
        and @escape_loops.get(escape_loop) is some(escape)
        and escape.head == next.at
        and @loop_follows(kernel, escape)
    }
    else => false
  }
}

// Whether each of these instructions only computes, and no lane can join the others after it.
pub fn Plan.only_computes(self, kernel: Kernel, from: Position, end: Position) -> Bool {
  end <= kernel.code.size
    and every at in from..end { kernel.code[at] is :compute(_) and not @is_head(at + 1) }
}

// Whether the lanes that leave go to one side of the branch, and those that stay to the other.
pub fn Plan.exit_follows(
  self,
  kernel: Kernel,
  exit: Exit,
  at: Position,
  staying_at: Position,
) -> Bool {
  (some(branch), some(leaving)) =
    (kernel.branches.get(exit.branch), @landmarks.get(exit.ops)) else return false
  branch.at == at
    and leaving.reach == 0
    and leaving.aimed is none
    and if exit.flip == 0 {
      leaving.at == branch.if_true and staying_at == branch.if_false
    } else {
      exit.flip == all_lanes and leaving.at == branch.if_false and staying_at == branch.if_true
    }
}

// Whether a pass runs straight from the head to a jump back, and the exit goes to its rejoin point.
pub fn Plan.loop_follows(self, kernel: Kernel, escape: EscapeLoop) -> Bool {
  some(branch) = kernel.branches.get(escape.exit.branch) else return false
  end = escape.head + escape.steps_per_pass
  0 < escape.steps_to_exit < escape.steps_per_pass
    and end <= kernel.code.size
    and kernel.code[end - 1] == :jump(escape.head)
    and (every at in escape.head..end - 1 { kernel.leads(at, at + 1) and not @is_head(at + 1) })
    and branch.at + 1 == escape.head + escape.steps_to_exit
    and @exit_follows(kernel, escape.exit, branch.at, branch.at + 1)
    and escape.rejoin == kernel.rejoin_point(branch)
    and escape.rejoin == @landmarks[escape.exit.ops].at
    and escape.rejoin != escape.head
    and (escape.counter?.branch else 0) < kernel.branches.size
}

// Returns how many instructions lanes that are at this op can still run in its trace.
pub spec fn Plan.reach_at(self, number: Int) -> Int { @landmarks.get(number)?.reach else 0 }

// Returns where in the kernel the lanes that are at this op are.
pub spec fn Plan.position_at(self, number: Int) -> Position { @landmarks.get(number)?.at else 0 }

// Whether lanes can't be asked to rejoin at this op, since it's inside its trace or at the end of
// it.
pub spec fn Plan.is_midway(self, number: Int) -> Bool {
  @reach_at(number) == 0 or not @is_head(@position_at(number))
}

// An op never counts the instruction at a head, unless the op starts there.
proof fn an_op_stays_before(kernel: Kernel, plan: Plan, number: Size, rejoin: Position) {
  require plan.follows(kernel), number < plan.ops.size, plan.is_head(rejoin)

  spec from = plan.position_at(number)
  spec last = from + plan.ops[number].action.steps() - 1

  require from <= last, from != rejoin

  claim last < kernel.code.size and last != rejoin and kernel.stays_before(from, last, rejoin)
  claim if kernel.only_successor(last) is some(next) { kernel.stays_before(from, next, rejoin) }

  a_straight_run_stays_before(kernel, from, last, rejoin)
  if kernel.only_successor(last) is some(next) { a_step_stays_before(kernel, last, next, rejoin) }
}

// Lanes can go around an escape-time loop without passing its exit's goal, which comes first.
pub proof fn a_loop_stays_before(kernel: Kernel, plan: Plan, escape: EscapeLoop, outer: Int) {
  require plan.follows(kernel), plan.loop_follows(kernel, escape)
  require outer == nowhere or (0 <= outer <= kernel.code.size and plan.is_head(outer))
  require outer != escape.head, kernel.must_pass(escape.head, outer)

  spec goal = kernel.goal_of(escape.exit.branch)
  claim kernel.must_pass(escape.head, goal) and kernel.must_pass(escape.rejoin, goal)
  claim kernel.must_pass(goal, outer)

  spec exit = kernel.branches[escape.exit.branch].at
  spec last = escape.head + escape.steps_per_pass - 1

  a_straight_run_stays_before(kernel, escape.head, exit, outer)
  a_straight_run_stays_before(kernel, exit + 1, last, goal)
}

// So wherever an op can send its lanes, they haven't gone past the rejoin point.
pub proof fn the_next_ops_stay_before(kernel: Kernel, plan: Plan, number: Size, rejoin: Position) {
  require plan.follows(kernel), number < plan.ops.size, plan.is_head(rejoin)

  spec from = plan.position_at(number)
  spec action = plan.ops[number].action

  require plan.reach_at(number) == 0 or from != rejoin

  claim kernel.stays_before(
    from,
    if action is :jump(link) { link.to } else { plan.position_at(number + 1) },
    rejoin,
  )
  claim if action.exit() is some(exit) {
    kernel.branches.get(exit.branch) is some(branch)
      and branch.at != rejoin
      and kernel.stays_before(from, branch.at, rejoin)
      and kernel.stays_before(from, plan.position_at(exit.ops), rejoin)
  }

  if action.steps() > 0 { an_op_stays_before(kernel, plan, number, rejoin) }
  if action.exit() is some(exit) and kernel.branches.get(exit.branch) is some(branch) {
    // The lanes that leave take one side, and those that stay take the other.
    a_step_stays_before(kernel, branch.at, branch.if_true, rejoin)
    a_step_stays_before(kernel, branch.at, branch.if_false, rejoin)
  }
}
