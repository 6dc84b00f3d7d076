// Runs a stretch of instructions under one mask, and then deals with whatever brought it to an end.
part of warp

// Why a stretch of instructions under one mask came to an end.
type Pause =
  | arrived(Position)
  | out_of_steps(at: Position)
  | faulted(lanes: Mask, at: Position, next: Place)
  | disagreed(branch: Size, true_lanes: Mask, if_true: Place, if_false: Place)
  | repeating(escape_loop: Size, next: Place)

// Issues instructions for as long as the mask can stay the same, and then changes it. Steps are
// counted once for the whole stretch, which keeps that work out of the inner loop.
inline fn Warp.advance(
  edit self,
  kernel: Kernel,
  plan: Plan,
  around: Surroundings,
  rejoin: Position,
  step_limit: Size,
  edit branches: [BranchTally],
  edit ledger: Ledger,
) {
  proved require plan.follows(kernel), @active != 0, @at != :instruction(rejoin)
  proved require @has_steps_to_leave(kernel, plan, step_limit)
  proved require @is_on_course(kernel, plan), rejoin == next_rejoin(kernel, @splits)
  proved require @file.fits(kernel, plan), branches.size == kernel.branches.size
  proved require ledger.is_ready(kernel.code.size)
  claim never panics except [too_many_steps]
  claim @has_lost_no_lane(old self, kernel, step_limit)
  claim terminates
  claim @is_on_course(kernel, plan)
  claim @has_steps_to_leave(kernel, plan, step_limit)
  claim @has_progressed(old self)
  claim @file.differs_only_in(old @active, old @file)
  claim has_booked(ledger, old ledger, @spent(), (old self).spent())
  claim @has_charged(old self, idle_of(branches), idle_of(old branches))
  claim if plan.ops.is_empty() { @has_run_as_alone(old self, kernel, around) }

  allowance = @allowance(step_limit)
  prove is_place(kernel, plan, @at) and reach_of(plan, @at) <= allowance by {
    prove has(@active, @active.trailing_zeros())
  }

  prove if @at is :instruction(at) { plan.entry_follows(at) }
  proof the_goal_is_the_next_rejoin(kernel, plan, @splits)
  (issued, pause) = match planned_place(plan, @at, allowance) {
    :op(first) =>
      @run_planned(kernel, plan, first, around, rejoin, allowance, edit branches, edit ledger)
    :instruction(at) =>
      @run_singly(kernel, plan, at, around, allowance, rejoin, edit branches, edit ledger)
  }

  ledger.end_stretch(issued)
  if issued > 0 { @count_steps(issued) }

  // Some lane is active, so an instruction always adds to the steps.
  prove @steps.sum() >= (old @steps).sum() + issued by { prove @active.count_ones() >= 1 }

  @resume(
    kernel,
    plan,
    pause,
    proof_only(rejoin),
    step_limit,
    allowance - issued,
    edit branches,
    edit ledger,
  )
  prove if plan.ops.is_empty() { @has_run_as_alone(old self, kernel, around) } by {
    prove pause.is_as_alone(
      kernel,
      around,
      old @active,
      position_of(plan, old @at),
      old @file,
      @file,
      issued,
    )
    prove @has_lost_no_lane(old self, kernel, step_limit)
    a_stretch_is_as_alone(
      old self,
      self,
      kernel,
      around,
      pause,
      position_of(plan, old @at),
      issued,
      step_limit,
    )
  }
}

// Changes the mask as the pause asks. Each active lane can still run `allowance` instructions.
inline fn Warp.resume(
  edit self,
  kernel: Kernel,
  plan: Plan,
  pause: Pause,
  rejoin: ProofOnly<Position>,
  step_limit: Size,
  allowance: Int,
  edit branches: [BranchTally],
  edit ledger: Ledger,
) {
  proved require plan.follows(kernel), pause.is_sound(kernel, plan, @active, rejoin, allowance)
  proved require every lane in 0..lane_count {
    if has(@active, lane) {
      @steps[lane] + allowance <= step_limit
    } else {
      can_leave(kernel, plan, @place_of(lane), step_limit - @steps[lane])
    }
  }

  proved require @is_on_course(kernel, plan), @active != 0, rejoin == next_rejoin(kernel, @splits)
  proved require pause.is_before(kernel, plan, position_of(plan, @at), rejoin)
  proved require allowance >= 0
  proved require @file.fits(kernel, plan), branches.size == kernel.branches.size
  proved require ledger.is_ready(kernel.code.size)
  claim never panics except [too_many_steps]
  claim @has_lost_no_lane(old self, kernel, step_limit)
  claim terminates
  claim @is_on_course(kernel, plan)
  claim @has_steps_to_leave(kernel, plan, step_limit)
  claim @file.differs_only_in(old @active, old @file)
  claim @steps.sum() >= (old @steps).sum()
  claim if pause is :arrived(at) { identical(self, Warp { ..old self, at: :instruction(at) }) }
  claim if pause is :out_of_steps(_) and (old self).exhausted_lanes(step_limit) != 0 {
    @steps == old @steps and @stopped.count_ones() > (old @stopped).count_ones()
  }

  claim if pause is not :repeating(_, _) {
    identical(@file, old @file) and @steps == old @steps and every lane in 0..lane_count {
      if has(old @active, lane) {
        identical(@as_lone(lane), pause.as_lone(lane, @file.state_of(lane)))
      }
    }
  }

  claim has_booked(ledger, old ledger, @spent(), (old self).spent())
  claim @has_charged(old self, idle_of(branches), idle_of(old branches))

  proof the_goal_is_the_next_rejoin(kernel, plan, @splits)
  proof lanes_finish_at_the_end(kernel, goal(kernel, @splits))
  prove every lane in 0..lane_count {
    if has(@active, lane) { not has(@stopped, lane) and @stops[lane] is none }
  }

  match pause {
    :arrived(at) => @go_to(:instruction(at))
    :out_of_steps(at) => {
      // The lanes aren't at the end, since they'd have had to pass their rejoin point.
      prove at < kernel.code.size by { prove kernel.must_pass(at, goal(kernel, @splits)) }
      lanes = @exhausted_lanes(step_limit)
      ledger.note_runaways(at, lanes)
      @stop(lanes, :runaway(at))
      @go_to(:instruction(at))
      prove @has_steps_to_leave(kernel, plan, step_limit)
      prove @has_lost_no_lane(old self, kernel, step_limit)
    }
    :faulted(lanes, at, next) => {
      ledger.note_bad_addresses(at, lanes)
      @stop(lanes, :bad_address(at))
      @go_to(next)
      prove @has_lost_no_lane(old self, kernel, step_limit)
    }
    :repeating(number, next) => {
      proof a_loop_stays_before(kernel, plan, plan.escape_loops[number], goal(kernel, @splits))
      @run_escape_loop(
        kernel,
        plan,
        plan.escape_loops[number],
        allowance,
        edit branches,
        edit ledger,
      )
      @go_to(next)
    }
    :disagreed(branch, true_lanes, if_true, if_false) => {
      @split(kernel, proof_only(plan), branch, true_lanes, if_true, if_false, edit branches)
    }
  }
}

inline fn Warp.go_to(edit self, place: Place) {
  claim identical(self, Warp { ..old self, at: place }) and @has_moved(old self, @active, place)

  @at = place
}

// Lanes enter a trace's ops only if none of them could run out of steps before it leaves.
inline fn planned_place(plan: Plan, place: Place, allowance: Int) -> Place {
  if place is :instruction(at) and plan.entries[at] is some(entry) and entry.reach <= allowance {
    return :op(entry.op)
  }

  place
}

inline fn Warp.run_planned(
  edit self,
  kernel: Kernel,
  plan: Plan,
  first: OpNumber,
  around: Surroundings,
  rejoin: Position,
  allowance: Int,
  edit branches: [BranchTally],
  edit ledger: Ledger,
) -> (Size, Pause) {
  proved require plan.follows(kernel), first < plan.ops.size, plan.reach_at(first) <= allowance
  proved require plan.is_head(rejoin), plan.is_midway(first) or plan.position_at(first) != rejoin
  proved require @file.fits(kernel, plan), branches.size == kernel.branches.size
  proved require allowance <= Size.largest()
  proved require ledger.is_ready(kernel.code.size)
  claim never panics except [too_many_steps]
  claim terminates
  claim @has_begun_stretch(ledger, old ledger) and ledger.has_run(result.0)
  claim result.1.is_before(kernel, plan, plan.position_at(first), rejoin)
  claim identical(self, Warp { ..old self, file: @file, aim: @aim })
  claim @file.differs_only_in(@active, old @file)
  claim result.1.is_sound(kernel, plan, @active, rejoin, allowance - result.0)
  claim result.0 > 0 or (plan.reach_at(first) == 0 and result.1 is :arrived(_))
  claim idle_of(branches) == idle_of(old branches)

  @file.note_entry(plan, plan.landmarks[first].at)
  ledger.begin_stretch(plan.landmarks[first].at, @cost(1, @active.count_ones()))
  (issued, halt) = @file.run_ops(
    proof_only(kernel),
    plan,
    first,
    @active,
    around.table,
    rejoin,
    allowance,
    edit @aim,
    edit branches,
    edit ledger,
  )
  (issued, pause_for(proof_only(kernel), plan, halt, @active))
}

inline fn pause_for(kernel: ProofOnly<Kernel>, plan: Plan, halt: Halt, active: Mask) -> Pause {
  proved require plan.follows(kernel)
  proved require if halt is :parted(_, exit, _) {
    exit.ops < plan.ops.size and plan.reach_at(exit.ops) == 0
  }

  // The lanes that left the trace are those that are sent to its exit.
  claim if halt is :parted(leaving, exit, next) {
    result is :disagreed(_, true_lanes, if_true, if_false) and every lane in 0..lane_count {
      side = if has(true_lanes, lane) { if_true } else { if_false }
      if has(active, lane) {
        side == if has(leaving, lane) { place_after(kernel, plan, exit) } else { :op(next) }
      }
    }
  }

  match halt {
    :repeating(number, next) => :repeating(number, :op(next))
    :reached(head) => :arrived(head)
    :faulted(lanes, at, next) => :faulted(lanes, at, :op(next))
    :parted(leaving, exit, next) if exit.flip == 0 => {
      :disagreed(exit.branch, leaving, place_after(kernel, plan, exit), :op(next))
    }
    :parted(leaving, exit, next) => {
      :disagreed(exit.branch, active & ~leaving, :op(next), place_after(kernel, plan, exit))
    }
  }
}

// Lanes that have no registers to write as they leave a trace are at the next head already.
inline fn place_after(kernel: ProofOnly<Kernel>, plan: Plan, exit: Exit) -> Place {
  proved require plan.follows(kernel), exit.ops < plan.ops.size, plan.reach_at(exit.ops) == 0
  claim is_place(kernel, plan, result) and reach_of(plan, result) == 0
  claim position_of(plan, result) == plan.position_at(exit.ops)

  if plan.ops[exit.ops].action is :jump(link) { :instruction(link.to) } else { :op(exit.ops) }
}
