// Checks that a plan takes lanes the way that its kernel would, and counts each instruction once.
//
// Nothing is proved about how the planner gets there. Every plan has to pass this check, and the
// proofs about the warp start from it. It doesn't look at what the ops compute.
part of plan

pub fn Plan.follows(self, kernel: Kernel) -> Bool {
  claim never panics

  @entries.size == kernel.code.size + 1
    and @entries[kernel.code.size] is none
    and @landmarks.size == @ops.size
    and (every at in 0..kernel.code.size { @entry_follows(at) })
    and (every number in 0..@ops.size { @op_follows(kernel, number) })
    and (@ops.is_empty() or kernel.branches.all(branch => @is_head(kernel.rejoin_point(branch))))
}

// Lanes can only rejoin at a head, and the kernel's end counts as one.
pub fn Plan.is_head(self, at: Position) -> Bool {
  @entries.get(at) is not some(none) or at + 1 == @entries.size
}

pub fn Plan.entry_follows(self, at: Position) -> Bool {
  some(some(entry)) = @entries.get(at) else return true
  some(landmark) = @landmarks.get(entry.op) else return false
  landmark.at == at and landmark.reach == entry.reach and entry.reach > 0
}

pub fn Plan.op_follows(self, kernel: Kernel, number: Size) -> Bool {
  (some(op), some(here)) = (@ops.get(number), @landmarks.get(number)) else return false
  steps = Int(op.action.steps())
  end = here.at + steps
  if end > kernel.code.size or here.reach > max_trace_size { return false }

  // An op may count several instructions, but only the last can do more than compute.
  if steps > 0 and not @only_computes(kernel, here.at, end - 1) { return false }
  if op.action is :jump(link) {
    return here.reach == steps
      and link.to == (if steps == 0 { here.at } else { kernel.only_successor(end - 1) })
      and @entries.get(link.to) == some(link.entry)
  }

  some(next) = @landmarks.get(number + 1) else return false
  if here.reach != steps + next.reach { return false }
  if steps == 0 { return next.at == here.at and not op.action.can_pause() }
  if next.reach > 0 and @is_head(next.at) { return false }

  if op.action.exit() is some(exit) { return @exit_follows(kernel, exit, end - 1, next.at) }
  next.at == kernel.only_successor(end - 1) and match op.action {
    :load(access) | :store(access) | :look_up(access) => access.at == end - 1
    :repeat(_, escape_loop) => {
      next.reach == 0
        and @escape_loops.get(escape_loop) is some(escape)
        and escape.head == next.at
        and @loop_follows(kernel, escape)
    }
    else => false
  }
}

// Whether each of these instructions only computes, and no lane can join the others after it.
pub fn Plan.only_computes(self, kernel: Kernel, from: Position, end: Position) -> Bool {
  end <= kernel.code.size
    and every at in from..end { kernel.code[at] is :compute(_) and not @is_head(at + 1) }
}

// Whether the lanes that leave go to one side of the branch, and those that stay to the other.
pub fn Plan.exit_follows(
  self,
  kernel: Kernel,
  exit: Exit,
  at: Position,
  staying_at: Position,
) -> Bool {
  (some(branch), some(leaving)) =
    (kernel.branches.get(exit.branch), @landmarks.get(exit.ops)) else return false
  branch.at == at
    and leaving.reach == 0
    and if exit.flip == 0 {
      leaving.at == branch.if_true and staying_at == branch.if_false
    } else {
      exit.flip == all_lanes and leaving.at == branch.if_false and staying_at == branch.if_true
    }
}

// Whether a pass runs straight from the head to a jump back, and the exit goes to its rejoin point.
pub fn Plan.loop_follows(self, kernel: Kernel, escape: EscapeLoop) -> Bool {
  some(branch) = kernel.branches.get(escape.exit.branch) else return false
  end = escape.head + escape.steps_per_pass
  0 < escape.steps_to_exit < escape.steps_per_pass
    and end <= kernel.code.size
    and kernel.code[end - 1] == :jump(escape.head)
    and (every at in escape.head..end - 1 { kernel.leads(at, at + 1) and not @is_head(at + 1) })
    and branch.at + 1 == escape.head + escape.steps_to_exit
    and @exit_follows(kernel, escape.exit, branch.at, branch.at + 1)
    and escape.rejoin == kernel.rejoin_point(branch)
    and escape.rejoin == @landmarks[escape.exit.ops].at
    and escape.rejoin != escape.head
    and (escape.counter?.branch else 0) < kernel.branches.size
}

// Returns how many instructions lanes that are at this op can still run in its trace.
pub spec fn Plan.reach_at(self, number: Int) -> Int { @landmarks.get(number)?.reach else 0 }

// Returns where in the kernel the lanes that are at this op are.
pub spec fn Plan.position_at(self, number: Int) -> Position { @landmarks.get(number)?.at else 0 }
