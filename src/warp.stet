// Runs a kernel in thirty-two lanes that share one program counter.
//
// When the active lanes disagree at a branch, those for which it's true run first, and the others
// are parked on a stack. At the branch's rejoin point the two groups trade places, and when the
// second gets there too, they run on as one.
part warp_alone, warp_blame, warp_lemmas, warp_rejoining

import masks
import cpu/simd512
import ./costs { Cost, Part, Sums, part_of }
import ./flow { max_trace_size }
import ./kernel {
  Branch, Kernel, Position, a_step_stays_before, goals_are_rejoin_points, lanes_finish_at_the_end,
  the_sides_meet_first,
}
import ./lane_file {
  Aim, Departure, Halt, LaneFile, Passes, Surroundings, masked_lanes_keep_their_state,
}
import ./lane_model { LaneState, LoneLane, Viewpoint, new_lane, steps_add_up }
import ./lane_vectors { Lane, Mask, all_lanes, has, lane_count }
import ./ledger { Ledger }
import ./plan { EscapeLoop, Exit, OpNumber, Plan, a_loop_stays_before }
import ./post_dominators { nowhere }
import ./rgb { Color }
import ./tally { BranchShare, BranchTally, Tally, as_count, idle_of, too_many_steps }

// How a lane ended. A lane that never paints finishes black.
pub type Outcome =
  | finished(Color)
  | runaway(at: Position)      // It had used all its steps when it came to this instruction.
  | bad_address(at: Position)  // This load, store or look-up named a cell that doesn't exist.

// Where lanes go on from. In the middle of a planned trace, their registers aren't up to date.
type Place = instruction(Position) | op(OpNumber)

// A branch at which lanes disagreed, and haven't rejoined yet. An idle lane is parked in just one
// split, and that split's branch takes the blame for it.
type Split {
  branch: Size,
  rejoin: Position,
  parked: Mask,
  parked_at: Place,
  parked_since: Size,  // How many instructions had been issued.
}

pub type Warp {
  pub readonly file: LaneFile,
  passes: Passes = Passes.new(),
  aim: Aim = Aim.new(),
  at: Place = :instruction(0),
  active: Mask = 0,
  splits: List<Split> = [],  // Each has fewer lanes than the one below, so there are at most 31.
  stops: [Outcome?; lane_count] = [none; lane_count],
  pub readonly steps: [Int; lane_count] = [0; lane_count],  // The instructions that each lane ran.
  absent: Mask = all_lanes,                                 // The lanes that have no pixel.
  pub readonly stopped: Mask = 0,
  pub readonly issued: Size = 0,
  pub readonly idle_at_branches: Size = 0,
  idle_stopped: Size = 0,
  history: ProofOnly<List<Stretch>> = proof_only([]),
  shares: ProofOnly<List<BranchShare>> = proof_only([]),  // What the last run added to each branch.
} where every lane in 0..lane_count { 0 <= steps[lane] <= issued }
  // Each lane is in just one place: active, parked in one split, stopped or absent.
  claim (@active & @stopped) == 0
  claim every split in @splits { (split.parked & (@active | @stopped)) == 0 }
  claim every i in 0..@splits.size {
    every j in 0..i { (@splits[i].parked & @splits[j].parked) == 0 }
  }

  claim @active.count_ones() + parked_count(@splits) + @stopped.count_ones() + @absent.count_ones()
    == 32

  // Each instruction has taken thirty-two lane steps. A parked lane's are counted when its wait
  // ends.
  claim @steps.sum()
      + @idle_at_branches
      + uncounted_idle(@splits, @issued)
      + @idle_stopped
      + @absent.count_ones() * @issued
    == 32 * @issued

  // The history has every instruction, so no wait can be left out of it.
  claim @history.sum(stretch => stretch.length) == @issued
  claim every split in @splits { split.parked_since <= @issued }

  // A lane has a stop just if it was stopped, and a stop is never a finish.
  claim every lane in 0..lane_count {
    (@stops[lane] is not none) == has(@stopped, lane) and @stops[lane] is not some(:finished(_))
  }

// Returns a warp that can run this plan on one patch after another.
pub simd fn Warp.new(kernel: Kernel, plan: Plan) -> Warp {
  claim never panics
  claim result.file.fits(kernel, plan)

  var file = LaneFile.new(plan.row_count, kernel.memory_size, plan.clearing)
  file.set_constants(plan)
  Warp { file }
}

// Runs the given lanes until each has finished or been stopped, and adds to the branches' counts
// and the ledger.
//
// The step limit is on each lane's own steps. A limit on the warp's would let a slow lane cut its
// neighbors short, and their pixels would differ from what they'd make alone.
pub simd fn Warp.run(
  edit self,
  kernel: Kernel,
  plan: Plan,
  lanes: Mask,
  around: Surroundings,
  step_limit: Size,
  edit branches: [BranchTally],
  edit ledger: Ledger,
) {
  require branches.size == kernel.branches.size
  proved require plan.follows(kernel), @file.fits(kernel, plan)
  proved require ledger.is_ready(kernel.code.size)
  claim never panics except [too_many_steps]
  claim terminates
  claim @file.fits(kernel, plan)
  claim @is_over() and @is_within(step_limit)

  // A finished lane got to the kernel's end, and a runaway used every step.
  claim every lane in 0..lane_count {
    if has(lanes, lane) { @has_ended(lane, kernel.code.size, step_limit) }
  }

  // The warp remembers what it added, so that a caller can prove that none of it is lost.
  claim every index in 0..branches.size {
    branches[index].since((old branches)[index]) == @share_of(index)
  }

  // Each branch is blamed for just the time that lanes were parked at it, and those times add up.
  claim every index in 0..branches.size {
    branches[index].idle == (old branches)[index].idle + @time_waited(index)
  }

  claim idle_of(branches).sum() == idle_of(old branches).sum() + @idle_at_branches

  // The ledger is given the cost of each instruction, once.
  claim has_booked(ledger, old ledger, @spent(), Sums {})

  // With no ops to run, each lane ends exactly as it would alone.
  claim if plan.is_empty_for(kernel) {
    every lane in 0..lane_count {
      if has(lanes, lane) {
        @has_ended_as_alone(lane, kernel, around.seen_by(lane), step_limit)
      }
    }
  }

  spec counts_before = branches
  @start(proof_only(kernel), plan, lanes, around)
  proof lanes_finish_at_the_end(kernel, 0)
  spec started = self
  loop {
    invariant @has_steps_to_leave(kernel, plan, step_limit) and @is_on_course(kernel, plan)
    invariant @accounts_for(lanes, kernel, step_limit) and @file.fits(kernel, plan)
    invariant if plan.is_empty_for(kernel) { @is_as_alone(lanes, kernel, around) }
    invariant has_booked(ledger, old ledger, @spent(), Sums {})
    invariant @has_charged(started, idle_of(branches), idle_of(old branches))

    // Each pass runs an instruction, stops a lane, ends one side of a split, or leaves a trace.
    decreases (
      32 * step_limit - @steps.sum(),
      32 - @stopped.count_ones(),
      sides_left(@splits),
      Int(@at is :op(_)),
    )

    proof sum_bounds(@steps, steps => steps, 0, step_limit)
    rejoin = @splits.last()?.rejoin else kernel.code.size
    if @active != 0 and @at != :instruction(rejoin) {
      spec before = self
      @advance(kernel, plan, around, rejoin, step_limit, edit branches, edit ledger)
      prove if plan.is_empty_for(kernel) { @is_as_alone(lanes, kernel, around) } by {
        runs_add_up(before, self, lanes, kernel, around)
      }
    } else if @splits.is_empty() {
      @shares = proof_only(
        range_list(0, branches.size).map(index => branches[index].since(counts_before[index]))
      )
      return
    } else {
      @end_side(proof_only(kernel), proof_only(plan), edit branches)
    }
  }
}

inline fn Warp.start(
  edit self,
  kernel: ProofOnly<Kernel>,
  plan: Plan,
  lanes: Mask,
  around: Surroundings,
) {
  proved require @file.fits(kernel, plan)
  claim @file.fits(kernel, plan)
  claim if plan.is_empty_for(kernel) { @is_as_alone(lanes, kernel, around) }
  claim @splits.is_empty()
    and @at == :instruction(0)
    and @active == lanes
    and @steps == [0; lane_count]
  claim @issued == 0 and @idle_at_branches == 0 and @history.is_empty()
  claim @stopped == 0 and @spent() == Sums {}

  // No pixel can see what an earlier one stored.
  claim @file.has_blank_memory()

  @file.start(plan, around)
  @splits.clear()
  @history = proof_only([])
  if @stopped != 0 { @stops.fill(none) }
  (@at, @active, @absent, @stopped) = (:instruction(0), lanes, ~lanes, 0)
  (@steps, @issued, @idle_at_branches, @idle_stopped) = ([0; lane_count], 0, 0, 0)
}

pub fn Warp.outcome(self, lane: Lane) -> Outcome {
  claim (result is :finished(_)) == not has(@stopped, lane)
  claim if result is :finished(color) { color == @file.colors.of(lane) }

  @stops[lane] else :finished(@file.colors.of(lane))
}

pub spec fn Warp.has_ended(self, lane: Lane, end: Position, step_limit: Int) -> Bool {
  match @outcome(lane) {
    :finished(_) => @place_of(lane) == Place.instruction(end)
    :runaway(at) => @steps[lane] == step_limit and at < end
    :bad_address(_) => has(@stopped, lane)
  }
}

internal spec fn Warp.share_of(self, branch: Int) -> BranchShare {
  @shares.get(branch) else BranchShare {}
}

pub spec fn Warp.is_over(self) -> Bool { @splits.is_empty() }

pub spec fn Warp.is_within(self, step_limit: Int) -> Bool {
  every lane in 0..lane_count { 0 <= @steps[lane] <= step_limit }
}

pub fn Warp.tally(self) -> Tally {
  proved require @is_over()
  claim never panics except [too_many_steps]
  claim result.issued == @issued and result.idle_at_branches == @idle_at_branches
  claim every part: Part { part_of(result, part) == @spent().of(part) }

  // So the rule on Tally holds by proof, and not only because it's tested as the record is made.
  prove @steps.sum() + @idle_at_branches + @idle_stopped + @absent.count_ones() * @issued
    == 32 * @issued

  Tally {
    issued: @issued,
    active: as_count(@steps.sum()),
    idle_at_branches: @idle_at_branches,
    idle_stopped: @idle_stopped,
    idle_off_picture: as_count(@absent.count_ones() * @issued),
  }
}

// Why a stretch of instructions under one mask came to an end.
type Pause =
  | arrived(Position)
  | out_of_steps(at: Position)
  | faulted(lanes: Mask, at: Position, next: Place)
  | disagreed(branch: Size, true_lanes: Mask, if_true: Place, if_false: Place)
  | repeating(escape_loop: Size, next: Place)

// Issues instructions for as long as the mask can stay the same, and then changes it. Steps are
// counted once for the whole stretch, which keeps that work out of the inner loop.
inline fn Warp.advance(
  edit self,
  kernel: Kernel,
  plan: Plan,
  around: Surroundings,
  rejoin: Position,
  step_limit: Size,
  edit branches: [BranchTally],
  edit ledger: Ledger,
) {
  proved require plan.follows(kernel), @active != 0, @at != :instruction(rejoin)
  proved require @has_steps_to_leave(kernel, plan, step_limit)
  proved require @is_on_course(kernel, plan), rejoin == next_rejoin(kernel, @splits)
  proved require @file.fits(kernel, plan), branches.size == kernel.branches.size
  proved require ledger.is_ready(kernel.code.size)
  claim never panics except [too_many_steps]
  claim @has_lost_no_lane(old self, kernel, step_limit)
  claim terminates
  claim @is_on_course(kernel, plan)
  claim @has_steps_to_leave(kernel, plan, step_limit)
  claim @has_progressed(old self)
  claim @file.differs_only_in(old @active, old @file)
  claim has_booked(ledger, old ledger, @spent(), (old self).spent())
  claim @has_charged(old self, idle_of(branches), idle_of(old branches))
  claim if plan.ops.is_empty() { @has_run_as_alone(old self, kernel, around) }

  allowance = @allowance(step_limit)
  prove is_place(kernel, plan, @at) and reach_of(plan, @at) <= allowance by {
    prove has(@active, @active.trailing_zeros())
  }

  prove if @at is :instruction(at) { plan.entry_follows(at) }
  proof the_goal_is_the_next_rejoin(kernel, plan, @splits)
  (issued, pause) = match planned_place(plan, @at, allowance) {
    :op(first) =>
      @run_planned(kernel, plan, first, around, rejoin, allowance, edit branches, edit ledger)
    :instruction(at) =>
      @run_singly(kernel, plan, at, around, allowance, rejoin, edit branches, edit ledger)
  }

  ledger.end_stretch(issued)
  if issued > 0 { @count_steps(issued) }

  // Some lane is active, so an instruction always adds to the steps.
  prove @steps.sum() >= (old @steps).sum() + issued by { prove @active.count_ones() >= 1 }

  @resume(
    kernel,
    plan,
    pause,
    proof_only(rejoin),
    step_limit,
    allowance - issued,
    edit branches,
    edit ledger,
  )
  prove if plan.ops.is_empty() { @has_run_as_alone(old self, kernel, around) } by {
    prove pause.is_as_alone(
      kernel,
      around,
      old @active,
      position_of(plan, old @at),
      old @file,
      @file,
      issued,
    )
    prove @has_lost_no_lane(old self, kernel, step_limit)
    a_stretch_is_as_alone(
      old self,
      self,
      kernel,
      around,
      pause,
      position_of(plan, old @at),
      issued,
      step_limit,
    )
  }
}

// Changes the mask as the pause asks. Each active lane can still run `allowance` instructions.
inline fn Warp.resume(
  edit self,
  kernel: Kernel,
  plan: Plan,
  pause: Pause,
  rejoin: ProofOnly<Position>,
  step_limit: Size,
  allowance: Int,
  edit branches: [BranchTally],
  edit ledger: Ledger,
) {
  proved require plan.follows(kernel), pause.is_sound(kernel, plan, @active, rejoin, allowance)
  proved require every lane in 0..lane_count {
    if has(@active, lane) {
      @steps[lane] + allowance <= step_limit
    } else {
      can_leave(kernel, plan, @place_of(lane), step_limit - @steps[lane])
    }
  }

  proved require @is_on_course(kernel, plan), @active != 0, rejoin == next_rejoin(kernel, @splits)
  proved require pause.is_before(kernel, plan, position_of(plan, @at), rejoin)
  proved require allowance >= 0
  proved require @file.fits(kernel, plan), branches.size == kernel.branches.size
  proved require ledger.is_ready(kernel.code.size)
  claim never panics except [too_many_steps]
  claim @has_lost_no_lane(old self, kernel, step_limit)
  claim terminates
  claim @is_on_course(kernel, plan)
  claim @has_steps_to_leave(kernel, plan, step_limit)
  claim @file.differs_only_in(old @active, old @file)
  claim @steps.sum() >= (old @steps).sum()
  claim if pause is :arrived(at) { identical(self, Warp { ..old self, at: :instruction(at) }) }
  claim if pause is :out_of_steps(_) and (old self).exhausted_lanes(step_limit) != 0 {
    @steps == old @steps and @stopped.count_ones() > (old @stopped).count_ones()
  }

  claim if pause is not :repeating(_, _) {
    identical(@file, old @file) and @steps == old @steps and every lane in 0..lane_count {
      if has(old @active, lane) {
        identical(@as_lone(lane), pause.as_lone(lane, @file.state_of(lane)))
      }
    }
  }

  claim has_booked(ledger, old ledger, @spent(), (old self).spent())
  claim @has_charged(old self, idle_of(branches), idle_of(old branches))

  proof the_goal_is_the_next_rejoin(kernel, plan, @splits)
  proof lanes_finish_at_the_end(kernel, goal(kernel, @splits))
  prove every lane in 0..lane_count {
    if has(@active, lane) { not has(@stopped, lane) and @stops[lane] is none }
  }

  match pause {
    :arrived(at) => @go_to(:instruction(at))
    :out_of_steps(at) => {
      // The lanes aren't at the end, since they'd have had to pass their rejoin point.
      prove at < kernel.code.size by { prove kernel.must_pass(at, goal(kernel, @splits)) }
      lanes = @exhausted_lanes(step_limit)
      ledger.note_runaways(at, lanes)
      @stop(lanes, :runaway(at))
      @go_to(:instruction(at))
      prove @has_steps_to_leave(kernel, plan, step_limit)
      prove @has_lost_no_lane(old self, kernel, step_limit)
    }
    :faulted(lanes, at, next) => {
      ledger.note_bad_addresses(at, lanes)
      @stop(lanes, :bad_address(at))
      @go_to(next)
      prove @has_lost_no_lane(old self, kernel, step_limit)
    }
    :repeating(number, next) => {
      proof a_loop_stays_before(kernel, plan, plan.escape_loops[number], goal(kernel, @splits))
      @run_escape_loop(
        kernel,
        plan,
        plan.escape_loops[number],
        allowance,
        edit branches,
        edit ledger,
      )
      @go_to(next)
    }
    :disagreed(branch, true_lanes, if_true, if_false) => {
      @split(kernel, proof_only(plan), branch, true_lanes, if_true, if_false, edit branches)
    }
  }
}

inline fn Warp.go_to(edit self, place: Place) {
  claim identical(self, Warp { ..old self, at: place }) and @has_moved(old self, @active, place)

  @at = place
}

// Returns how many instructions every active lane can still run. No lane has run more than the warp
// has issued, so far from the limit that's a good enough count for them all.
inline fn Warp.allowance(self, step_limit: Size) -> Int {
  claim every lane in 0..lane_count {
    if has(@active, lane) { @steps[lane] + result <= step_limit }
  }

  claim result >= max_trace_size
    or @active == 0
    or any lane in 0..lane_count { has(@active, lane) and @steps[lane] + result == step_limit }

  if step_limit - @issued >= max_trace_size { return step_limit - @issued }
  step_limit - @most_active_steps()
}

// Lanes enter a trace's ops only if none of them could run out of steps before it leaves.
inline fn planned_place(plan: Plan, place: Place, allowance: Int) -> Place {
  if place is :instruction(at) and plan.entries[at] is some(entry) and entry.reach <= allowance {
    return :op(entry.op)
  }

  place
}

inline fn Warp.run_planned(
  edit self,
  kernel: Kernel,
  plan: Plan,
  first: OpNumber,
  around: Surroundings,
  rejoin: Position,
  allowance: Int,
  edit branches: [BranchTally],
  edit ledger: Ledger,
) -> (Size, Pause) {
  proved require plan.follows(kernel), first < plan.ops.size, plan.reach_at(first) <= allowance
  proved require plan.is_head(rejoin), plan.is_midway(first) or plan.position_at(first) != rejoin
  proved require @file.fits(kernel, plan), branches.size == kernel.branches.size
  proved require allowance <= Size.largest()
  proved require ledger.is_ready(kernel.code.size)
  claim never panics except [too_many_steps]
  claim terminates
  claim @has_begun_stretch(ledger, old ledger) and ledger.has_run(result.0)
  claim result.1.is_before(kernel, plan, plan.position_at(first), rejoin)
  claim identical(self, Warp { ..old self, file: @file, aim: @aim })
  claim @file.differs_only_in(@active, old @file)
  claim result.1.is_sound(kernel, plan, @active, rejoin, allowance - result.0)
  claim result.0 > 0 or (plan.reach_at(first) == 0 and result.1 is :arrived(_))
  claim idle_of(branches) == idle_of(old branches)

  @file.note_entry(plan, plan.landmarks[first].at)
  ledger.begin_stretch(plan.landmarks[first].at, @cost(1, @active.count_ones()))
  (issued, halt) = @file.run_ops(
    proof_only(kernel),
    plan,
    first,
    @active,
    around.table,
    rejoin,
    allowance,
    edit @aim,
    edit branches,
    edit ledger,
  )
  (issued, pause_for(proof_only(kernel), plan, halt, @active))
}

inline fn pause_for(kernel: ProofOnly<Kernel>, plan: Plan, halt: Halt, active: Mask) -> Pause {
  proved require plan.follows(kernel)
  proved require if halt is :parted(_, exit, _) {
    exit.ops < plan.ops.size and plan.reach_at(exit.ops) == 0
  }

  // The lanes that left the trace are those that are sent to its exit.
  claim if halt is :parted(leaving, exit, next) {
    result is :disagreed(_, true_lanes, if_true, if_false) and every lane in 0..lane_count {
      side = if has(true_lanes, lane) { if_true } else { if_false }
      if has(active, lane) {
        side == if has(leaving, lane) { place_after(kernel, plan, exit) } else { :op(next) }
      }
    }
  }

  match halt {
    :repeating(number, next) => :repeating(number, :op(next))
    :reached(head) => :arrived(head)
    :faulted(lanes, at, next) => :faulted(lanes, at, :op(next))
    :parted(leaving, exit, next) if exit.flip == 0 => {
      :disagreed(exit.branch, leaving, place_after(kernel, plan, exit), :op(next))
    }
    :parted(leaving, exit, next) => {
      :disagreed(exit.branch, active & ~leaving, :op(next), place_after(kernel, plan, exit))
    }
  }
}

// Lanes that have no registers to write as they leave a trace are at the next head already.
inline fn place_after(kernel: ProofOnly<Kernel>, plan: Plan, exit: Exit) -> Place {
  proved require plan.follows(kernel), exit.ops < plan.ops.size, plan.reach_at(exit.ops) == 0
  claim is_place(kernel, plan, result) and reach_of(plan, result) == 0
  claim position_of(plan, result) == plan.position_at(exit.ops)

  if plan.ops[exit.ops].action is :jump(link) { :instruction(link.to) } else { :op(exit.ops) }
}

// Runs whole passes of the loop, and then counts them, and parks each lane that escaped from the
// step at which it did.
inline fn Warp.run_escape_loop(
  edit self,
  kernel: Kernel,
  plan: Plan,
  escape: EscapeLoop,
  allowance: Size,
  edit branches: [BranchTally],
  edit ledger: Ledger,
) {
  proved require plan.follows(kernel), plan.loop_follows(kernel, escape)
  spec exit_goal = kernel.goal_of(escape.exit.branch)
  proved require kernel.must_pass(escape.head, exit_goal),
    kernel.must_pass(escape.rejoin, exit_goal)
  proved require is_nested(kernel, plan, @splits),
    kernel.must_pass(exit_goal, goal(kernel, @splits))
  proved require @file.fits(kernel, plan), branches.size == kernel.branches.size
  proved require @active != 0, escape.is_within(plan.row_count)
  proved require ledger.is_ready(kernel.code.size)
  claim never panics except [too_many_steps]
  claim terminates
  claim has_booked(ledger, old ledger, @spent(), (old self).spent())
  claim is_nested(kernel, plan, @splits)
  claim goal(kernel, @splits) == exit_goal or goal(kernel, @splits) == goal(kernel, old @splits)
  claim @file.differs_only_in(old @active, old @file)
  claim @has_looped(old self, place_after(proof_only(kernel), plan, escape.exit), allowance)
  claim @has_charged(old self, idle_of(branches), idle_of(old branches))
  claim @stops == old @stops

  @file.run_passes(escape, @active, allowance / escape.steps_per_pass, edit @passes)
  branches[escape.exit.branch].issued =
    as_count(branches[escape.exit.branch].issued + @passes.count)
  branches[escape.exit.branch].splits =
    as_count(branches[escape.exit.branch].splits + @passes.departures().size)
  if escape.counter is some(counter) {
    branches[counter.branch].issued = as_count(branches[counter.branch].issued + @passes.count)
  }

  (start, place) = (@issued, place_after(proof_only(kernel), plan, escape.exit))
  prove @passes.count * escape.steps_per_pass <= allowance
  proof goals_are_rejoin_points(kernel, escape.exit.branch)
  var escaped = 0, their_passes = 0
  for number in 0..@passes.departures().size {
    invariant @issued - start <= allowance and @has_looped(old self, place, @issued - start)
    invariant @issued - start
      == if number == 0 {
        0
      } else {
        @passes.departures()[number - 1].passes * escape.steps_per_pass + escape.steps_to_exit
      }

    invariant @active == @passes.staying(old @active, number)
    invariant escaped + @active.count_ones() == (old @active).count_ones()
    invariant escaped >= 0 and 0 <= their_passes <= escaped * (@passes.count - 1)
    invariant @idle_stopped == old @idle_stopped + @stopped.count_ones() * (@issued - start)
    invariant @steps.sum()
      == (old @steps).sum()
        + @active.count_ones() * (@issued - start)
        + their_passes * escape.steps_per_pass
        + escaped * escape.steps_to_exit

    Departure { lanes, passes } = @passes.departures()[number]
    proof counts_divide(@active, lanes)
    escaped += lanes.count_ones()
    their_passes += lanes.count_ones() * passes
    @count_steps(start + passes * escape.steps_per_pass + escape.steps_to_exit - @issued)
    @park_at_rejoin(
      proof_only(kernel),
      proof_only(plan),
      escape.exit.branch,
      escape.rejoin,
      lanes,
      place,
      edit branches,
    )
  }

  @count_steps(start + @passes.count * escape.steps_per_pass - @issued)
  if @passes.count > 0 {
    @charge_passes(
      escape,
      their_passes + @active.count_ones() * @passes.count,
      escaped,
      edit ledger,
    )
  }
}

// The lanes made this many whole passes between them. Each that escaped began one more.
inline fn Warp.charge_passes(
  self,
  escape: EscapeLoop,
  whole_passes: Int,
  escaped: Int,
  edit ledger: Ledger,
) {
  proved require ledger.is_ready(ledger.end), escape.head + escape.steps_per_pass <= ledger.end
  proved require 0 < escape.steps_to_exit < escape.steps_per_pass
  proved require @passes.count * escape.steps_per_pass <= Size.largest()
  proved require whole_passes >= 0, escaped >= 0, whole_passes + escaped <= 32 * @passes.count
  claim never panics except [too_many_steps]

  spec issued = @passes.count * escape.steps_per_pass
  claim has_booked(
    ledger,
    old ledger,
    Sums {
      issued,
      active: whole_passes * escape.steps_per_pass + escaped * escape.steps_to_exit,
      stopped: @stopped.count_ones() * issued,
      absent: @absent.count_ones() * issued,
    },
    Sums {},
  )

  middle = escape.head + escape.steps_to_exit
  ledger.charge(escape.head, middle, @cost(@passes.count, whole_passes + escaped))
  ledger.charge(middle, escape.head + escape.steps_per_pass, @cost(@passes.count, whole_passes))
}

// Runs the kernel's own instructions one by one, up to the next head, as lanes must when they're
// near the step limit. Returns how many were issued, which is at most `allowance`, and why it went
// no further.
simd fn Warp.run_singly(
  edit self,
  kernel: Kernel,
  plan: Plan,
  from: Position,
  around: Surroundings,
  allowance: Int,
  rejoin: Position,
  edit branches: [BranchTally],
  edit ledger: Ledger,
) -> (Size, Pause) {
  proved require from <= kernel.code.size, allowance >= 0
  proved require @file.fits(kernel, plan), branches.size == kernel.branches.size
  proved require plan.follows(kernel), allowance <= Size.largest()
  proved require kernel.must_pass(from, rejoin) or kernel.must_pass(from, nowhere)
  proved require ledger.is_ready(kernel.code.size)
  claim never panics except [too_many_steps]
  claim terminates
  claim @has_begun_stretch(ledger, old ledger) and ledger.has_run(result.0)
  claim result.1.is_before(kernel, plan, from, rejoin)
  claim identical(self, Warp { ..old self, file: @file })
  claim @file.differs_only_in(@active, old @file)
  claim result.1.is_sound(kernel, plan, @active, rejoin, allowance - result.0)
  claim result.0 > 0 or from == rejoin or result.1 is :out_of_steps(_)
  claim idle_of(branches) == idle_of(old branches)
  claim result.1.is_as_alone(kernel, around, @active, from, old @file, @file, result.0)

  simd512.enable()
  ledger.begin_stretch(from, @cost(1, @active.count_ones()))

  // If the loop read this from the warp, it would work out the vectors' masks for each instruction.
  active = @active
  var at = from, issued: Size = 0
  while at != rejoin and (issued == 0 or plan.entries[at] is none) {
    invariant at <= kernel.code.size and issued <= allowance and (issued > 0 or at == from)
    invariant Pause.arrived(at).is_as_alone(kernel, around, @active, from, old @file, @file, issued)
    invariant kernel.stays_before(from, at, rejoin) and idle_of(branches) == idle_of(old branches)
    invariant @has_begun_stretch(ledger, old ledger) and ledger.is_at(at, issued)
    decreases allowance - issued

    if issued >= allowance { return (issued, :out_of_steps(at)) }
    issued += 1
    proof lanes_finish_at_the_end(kernel, nowhere)
    prove every next: Position {
      if kernel.leads(at, next) { kernel.stays_before(from, next, rejoin) }
    } by {
      a_step_stays_before(kernel, at, next, rejoin)
    }

    prove at < kernel.code.size by {
      prove kernel.must_pass(at, rejoin) or kernel.must_pass(at, nowhere)
    }

    @file.note_entry(plan, at)
    match kernel.code[at] {
      :compute(operation) => {
        faulted = @file.execute(operation, active, around)
        if faulted != 0 { return (issued, :faulted(faulted, at, :instruction(at + 1))) }
        at += 1
      }
      :jump(to) => {
        at = to
        ledger.note_jump(issued, at)
      }
      :branch(index) => {
        Branch { condition, if_true, if_false, .. } = kernel.branches[index]
        branches[index].issued = as_count(branches[index].issued + 1)
        true_lanes = @file.true_lanes(condition.number) & active
        if true_lanes != 0 and true_lanes != active {
          return (
            issued,
            :disagreed(index, true_lanes, :instruction(if_true), :instruction(if_false)),
          )
        }

        side = if true_lanes != 0 { if_true } else { if_false }
        if side != at + 1 { ledger.note_jump(issued, side) }
        at = side
      }
    }
  }

  (issued, :arrived(at))
}

// Returns the cost of issuing an instruction this many times, if no more lanes are stopped.
inline fn Warp.cost(self, times: Size, active_steps: Int) -> Cost {
  Cost.new(
    issued: times,
    active: active_steps,
    stopped: @stopped.count_ones() * times,
    absent: @absent.count_ones() * times,
  )
}

inline fn Warp.count_steps(edit self, issued: Size) {
  claim never panics except [too_many_steps]
  claim identical(self, Warp {
    ..old self,
    issued: old @issued + issued,
    idle_stopped: @idle_stopped,
    steps: @steps,
    history: @history,
  })

  claim @has_charged_nothing(old self)

  claim every lane in 0..lane_count {
    @steps[lane] == (old @steps)[lane] + if has(@active, lane) { issued } else { 0 }
  }

  claim @steps.sum() == (old @steps).sum() + @active.count_ones() * issued
  claim @idle_stopped == old @idle_stopped + @stopped.count_ones() * issued

  @history = proof_only(@history + [Stretch { length: issued, splits: @splits }])
  @issued = as_count(@issued + issued)
  @idle_stopped = as_count(@idle_stopped + @stopped.count_ones() * issued)
  add_steps(edit @steps, @active, issued)
}

simd fn add_steps(edit steps: [Int; lane_count], lanes: Mask, count: Size) {
  require every k in 0..lane_count { 0 <= steps[k] <= Size.largest() }
  claim steps.sum() == (old steps).sum() + lanes.count_ones() * count
  claim every k in 0..lane_count {
    steps[k] == (old steps)[k] + if has(lanes, k) { count } else { 0 }
  }

  simd512.enable()
  for lane in 0..lane_count {
    invariant steps.sum() == (old steps).sum() + count_below(lanes, lane) * count

    proof count_below_grows(lanes, lane)
    steps[lane] += if has(lanes, lane) { count } else { 0 }
  }
}

simd fn Warp.most_active_steps(self) -> Int {
  claim every k in 0..lane_count {
    if has(@active, k) { @steps[k] <= result }
  }

  claim result == 0 or any k in 0..lane_count { has(@active, k) and @steps[k] == result }

  var most = 0
  for lane in 0..lane_count {
    most = max(most, if has(@active, lane) { @steps[lane] } else { 0 })
  }

  most
}

fn Warp.exhausted_lanes(self, step_limit: Size) -> Mask {
  claim (result & ~@active) == 0
  claim every lane in 0..lane_count {
    has(result, lane) == (has(@active, lane) and @steps[lane] >= step_limit)
  }

  @active & masks.bitmask_x32(lane => @steps[lane] >= step_limit)
}

// Takes active lanes out of the warp for good. No split holds them, so they never come back.
fn Warp.stop(edit self, lanes: Mask, outcome: Outcome) {
  proved require (lanes & ~@active) == 0, outcome is not :finished(_)
  claim every lane in 0..lane_count {
    @stops[lane] == if has(lanes, lane) { outcome } else { (old @stops)[lane] }
  }

  claim if lanes != 0 { @stopped.count_ones() > (old @stopped).count_ones() }
  claim @has_moved(old self, lanes, none)
  claim identical(self, Warp {
    ..old self,
    active: old @active & ~lanes,
    stopped: old @stopped | lanes,
    stops: @stops,
  })

  proof counts_divide(@active, lanes)
  proof counts_add(@stopped, lanes)
  @active &= ~lanes
  @stopped |= lanes
  for lane in 0..lane_count {
    if has(lanes, lane) { @stops[lane] = outcome }
  }
}

inline fn Warp.split(
  edit self,
  kernel: Kernel,
  plan: ProofOnly<Plan>,
  index: Size,
  true_lanes: Mask,
  if_true: Place,
  if_false: Place,
  edit branches: [BranchTally],
) {
  proved require (true_lanes & ~@active) == 0
  proved require can_part(kernel, plan, @splits, index, if_true, if_false)
  proved require branches.size == kernel.branches.size
  claim never panics except [too_many_steps]
  claim @is_on_course(kernel, plan)
  claim @has_charged(old self, idle_of(branches), idle_of(old branches))
  claim @has_blamed(old self, old @active & ~@active, index) and (@active & ~old @active) == 0

  // The lanes will rejoin at the branch's immediate post-dominator.
  claim @splits.last() is some(newest)
    and newest.branch == index
    and kernel.is_immediate_post_dominator(kernel.branches[index].at, newest.rejoin)
  claim @has_same_lanes(old self)

  // Each active lane goes to its own side, and no other lane moves.
  claim every lane in 0..lane_count {
    side = if has(true_lanes, lane) { if_true } else { if_false }
    @place_of(lane) == if has(old @active, lane) { side } else { (old self).place_of(lane) }
  }

  branch = kernel.branches[index]
  rejoin = kernel.rejoin_point(branch)
  branches[index].splits = as_count(branches[index].splits + 1)
  proof the_sides_meet_first(kernel, index, goal(kernel, @splits))

  // If the true side has no instructions, it would be over at once, so it's parked instead.
  if branch.if_true == rejoin {
    @park_at_rejoin(proof_only(kernel), plan, index, rejoin, true_lanes, if_true, edit branches)
    @at = if_false
  } else if branch.if_false == rejoin {
    @park_at_rejoin(
      proof_only(kernel),
      plan,
      index,
      rejoin,
      @active & ~true_lanes,
      if_false,
      edit branches,
    )
    @at = if_true
  } else {
    @park(index, rejoin, @active & ~true_lanes, if_false)
    @at = if_true
  }
}

inline fn Warp.park(edit self, branch: Size, rejoin: Position, lanes: Mask, place: Place) {
  proved require (lanes & ~@active) == 0
  claim @has_same_lanes(old self) and @has_moved(old self, lanes, place)
  claim @active == (old @active & ~lanes)
  claim @splits
    == old @splits
      + [Split { branch, rejoin, parked: lanes, parked_at: place, parked_since: @issued }]
  claim @has_charged_nothing(old self)
  claim @has_blamed(old self, lanes, branch)

  proof counts_divide(@active, lanes)
  @splits.push(Split { branch, rejoin, parked: lanes, parked_at: place, parked_since: @issued })
  @active &= ~lanes
}

// Parks lanes that have nothing to run before the rejoin point. Those that left a loop by the same
// branch on earlier passes will wake at the same time, so they share one split.
inline fn Warp.park_at_rejoin(
  edit self,
  kernel: ProofOnly<Kernel>,
  plan: ProofOnly<Plan>,
  branch: Size,
  rejoin: Position,
  lanes: Mask,
  place: Place,
  edit branches: [BranchTally],
) {
  proved require is_nested(kernel, plan, @splits), branch < kernel.branches.size
  proved require rejoin == kernel.rejoin_point(kernel.branches[branch])
  proved require is_bound_for(kernel, plan, place, kernel.goal_of(branch))
  proved require kernel.must_pass(kernel.goal_of(branch), goal(kernel, @splits))
  proved require branches.size == kernel.branches.size
  claim never panics except [too_many_steps]
  claim is_nested(kernel, plan, @splits)
  claim @splits.last() is some(newest) and newest.branch == branch and newest.rejoin == rejoin
  proved require (lanes & ~@active) == 0
  claim @has_same_lanes(old self) and @has_moved(old self, lanes, place)
  claim @active == (old @active & ~lanes)
  claim @has_charged(old self, idle_of(branches), idle_of(old branches))
  claim @has_blamed(old self, lanes, branch)

  if @splits.last() is some(newest) and newest.branch == branch and newest.parked_at == place {
    earlier = @unpark(edit branches).parked
    @park(branch, rejoin, earlier | lanes, place)
  } else {
    @park(branch, rejoin, lanes, place)
  }
}

// Makes the newest split's lanes active too, and blames its branch for the time that they waited.
inline fn Warp.unpark(edit self, edit branches: [BranchTally]) -> Split {
  proved require @splits.last() is some(newest) and newest.branch < branches.size
  claim never panics except [too_many_steps]
  claim @active == (old @active | result.parked) and (old @active & result.parked) == 0
  claim old @splits == @splits + [result]
  claim @has_same_lanes(old self) and @has_moved(old self, result.parked, @at)
  claim @has_charged(old self, idle_of(branches), idle_of(old branches))
  claim @has_blamed(old self, result.parked, none)

  split = @splits.pop() else panic("a side belongs to a split")

  // No older split holds a lane of either side, so the sides can merge.
  prove every i in 0..@splits.size { (@splits[i].parked & @active) == 0 }
  prove every older in @splits { (older.parked & split.parked) == 0 }
  prove every older in @splits { (older.parked & (@active | @stopped)) == 0 }
  prove (split.parked & (@active | @stopped)) == 0

  idle = split.parked.count_ones() * (@issued - split.parked_since)
  @idle_at_branches = as_count(@idle_at_branches + idle)
  branches[split.branch].idle = as_count(branches[split.branch].idle + idle)

  proof counts_add(@active, split.parked)
  @active |= split.parked
  split
}

// The running side of the newest split is over, since its lanes have arrived or have all stopped.
// If the other side has yet to run, the two trade places.
inline fn Warp.end_side(
  edit self,
  kernel: ProofOnly<Kernel>,
  plan: ProofOnly<Plan>,
  edit branches: [BranchTally],
) {
  proved require @is_on_course(kernel, plan)
  proved require not @splits.is_empty()
  proved require @active == 0 or @at == :instruction(@splits[@splits.size - 1].rejoin)
  proved require branches.size == kernel.branches.size
  claim never panics except [too_many_steps]
  claim @has_same_lanes(old self)
  claim every lane in 0..lane_count { @place_of(lane) == (old self).place_of(lane) }
  claim @is_on_course(kernel, plan)
  claim @has_charged(old self, idle_of(branches), idle_of(old branches))

  // The two sides only run as one when both are at the rejoin point.
  spec newest = (old @splits)[(old @splits).size - 1]
  claim if newest.parked_at == :instruction(newest.rejoin) {
    @active == (old @active | newest.parked) and @splits.size == (old @splits).size - 1
  } else {
    @active == newest.parked and @splits.size == (old @splits).size
  }

  claim every lane in 0..lane_count {
    has(@active, lane)
      or @waits_for(lane)
        == if has(old @active, lane) { newest.branch } else { (old self).waits_for(lane) }
  }

  claim sides_left(@splits) < sides_left(old @splits)

  proof goals_are_rejoin_points(kernel, newest.branch)
  arrived = @active
  split = @unpark(edit branches)
  @at = split.parked_at
  if split.parked_at != :instruction(split.rejoin) {
    @park(split.branch, split.rejoin, arrived, :instruction(split.rejoin))
  }
}
