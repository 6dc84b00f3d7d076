// Runs a kernel in thirty-two lanes that share one program counter.
//
// This file has the warp and its main loop. The loop's work is in these parts:
// - warp_splits has the stack on which lanes part and rejoin, and is the one to read first.
// - warp_stretch runs the active lanes until their mask has to change.
// - warp_interpreter does that by the kernel's own instructions, where a plan can't be used.
// - warp_escape counts the passes of an escape-time loop, and parks the lanes that leave it.
// - warp_steps counts each lane's steps, and stops a lane that runs away or has a bad address.
part warp_escape, warp_interpreter, warp_splits, warp_steps, warp_stretch

// These are only for the proofs.
part warp_alone, warp_blame, warp_lemmas, warp_rejoining

import masks
import cpu/simd512
import ./costs { Cost, Part, Sums, part_of }
import ./flow { max_trace_size }
import ./kernel {
  Branch, Kernel, Position, a_step_stays_before, goals_are_rejoin_points, lanes_finish_at_the_end,
  the_sides_meet_first,
}
import ./lane_file {
  Aim, Departure, Halt, LaneFile, Passes, Surroundings, masked_lanes_keep_their_state,
}
import ./lane_model { LaneState, LoneLane, Viewpoint, new_lane, steps_add_up }
import ./lane_vectors { Lane, Mask, all_lanes, has, lane_count }
import ./ledger { Ledger }
import ./plan { EscapeLoop, Exit, OpNumber, Plan, a_loop_stays_before }
import ./post_dominators { nowhere }
import ./rgb { Color }
import ./tally { BranchShare, BranchTally, Tally, as_count, idle_of, too_many_steps }

// How a lane ended. A lane that never paints finishes black.
pub type Outcome =
  | finished(Color)
  | runaway(at: Position)      // It had used all its steps when it came to this instruction.
  | bad_address(at: Position)  // This load, store or look-up named a cell that doesn't exist.

// Where lanes go on from. In the middle of a planned trace, their registers aren't up to date.
type Place = instruction(Position) | op(OpNumber)

pub type Warp {
  pub readonly file: LaneFile,
  passes: Passes = Passes.new(),
  aim: Aim = Aim.new(),
  at: Place = :instruction(0),
  active: Mask = 0,
  splits: List<Split> = [],  // Each has fewer lanes than the one below, so there are at most 31.
  stops: [Outcome?; lane_count] = [none; lane_count],
  pub readonly steps: [Int; lane_count] = [0; lane_count],  // The instructions that each lane ran.
  absent: Mask = all_lanes,                                 // The lanes that have no pixel.
  pub readonly stopped: Mask = 0,
  pub readonly issued: Size = 0,
  pub readonly idle_at_branches: Size = 0,
  idle_stopped: Size = 0,
  history: ProofOnly<List<Stretch>> = proof_only([]),
  shares: ProofOnly<List<BranchShare>> = proof_only([]),  // What the last run added to each branch.
} where every lane in 0..lane_count { 0 <= steps[lane] <= issued }
  // Each lane is in just one place: active, parked in one split, stopped or absent.
  claim (@active & @stopped) == 0
  claim every split in @splits { (split.parked & (@active | @stopped)) == 0 }
  claim every i in 0..@splits.size {
    every j in 0..i { (@splits[i].parked & @splits[j].parked) == 0 }
  }

  claim @active.count_ones() + parked_count(@splits) + @stopped.count_ones() + @absent.count_ones()
    == 32

  // Each instruction has taken thirty-two lane steps. A parked lane's are counted when its wait
  // ends.
  claim @steps.sum()
      + @idle_at_branches
      + uncounted_idle(@splits, @issued)
      + @idle_stopped
      + @absent.count_ones() * @issued
    == 32 * @issued

  // The history has every instruction, so no wait can be left out of it.
  claim @history.sum(stretch => stretch.length) == @issued
  claim every split in @splits { split.parked_since <= @issued }

  // A lane has a stop just if it was stopped, and a stop is never a finish.
  claim every lane in 0..lane_count {
    (@stops[lane] is not none) == has(@stopped, lane) and @stops[lane] is not some(:finished(_))
  }

// Returns a warp that can run this plan on one patch after another.
pub simd fn Warp.new(kernel: Kernel, plan: Plan) -> Warp {
  claim never panics
  claim result.file.fits(kernel, plan)

  var file = LaneFile.new(plan.row_count, kernel.memory_size, plan.clearing)
  file.set_constants(plan)
  Warp { file }
}

// Runs the given lanes until each has finished or been stopped, and adds to the branches' counts
// and the ledger.
//
// The step limit is on each lane's own steps. A limit on the warp's would let a slow lane cut its
// neighbors short, and their pixels would differ from what they'd make alone.
pub simd fn Warp.run(
  edit self,
  kernel: Kernel,
  plan: Plan,
  lanes: Mask,
  around: Surroundings,
  step_limit: Size,
  edit branches: [BranchTally],
  edit ledger: Ledger,
) {
  require branches.size == kernel.branches.size
  proved require plan.follows(kernel), @file.fits(kernel, plan)
  proved require ledger.is_ready(kernel.code.size)
  claim never panics except [too_many_steps]
  claim terminates
  claim @file.fits(kernel, plan)
  claim @is_over() and @is_within(step_limit)

  // A finished lane got to the kernel's end, and a runaway used every step.
  claim every lane in 0..lane_count {
    if has(lanes, lane) { @has_ended(lane, kernel.code.size, step_limit) }
  }

  // The warp remembers what it added, so that a caller can prove that none of it is lost.
  claim every index in 0..branches.size {
    branches[index].since((old branches)[index]) == @share_of(index)
  }

  // Each branch is blamed for just the time that lanes were parked at it, and those times add up.
  claim every index in 0..branches.size {
    branches[index].idle == (old branches)[index].idle + @time_waited(index)
  }

  claim idle_of(branches).sum() == idle_of(old branches).sum() + @idle_at_branches

  // The ledger is given the cost of each instruction, once.
  claim has_booked(ledger, old ledger, @spent(), Sums {})

  // With no ops to run, each lane ends exactly as it would alone.
  claim if plan.is_empty_for(kernel) {
    every lane in 0..lane_count {
      if has(lanes, lane) {
        @has_ended_as_alone(lane, kernel, around.seen_by(lane), step_limit)
      }
    }
  }

  spec counts_before = branches
  @start(proof_only(kernel), plan, lanes, around)
  proof lanes_finish_at_the_end(kernel, 0)
  spec started = self
  loop {
    invariant @has_steps_to_leave(kernel, plan, step_limit) and @is_on_course(kernel, plan)
    invariant @accounts_for(lanes, kernel, step_limit) and @file.fits(kernel, plan)
    invariant if plan.is_empty_for(kernel) { @is_as_alone(lanes, kernel, around) }
    invariant has_booked(ledger, old ledger, @spent(), Sums {})
    invariant @has_charged(started, idle_of(branches), idle_of(old branches))

    // Each pass runs an instruction, stops a lane, ends one side of a split, or leaves a trace.
    decreases (
      32 * step_limit - @steps.sum(),
      32 - @stopped.count_ones(),
      sides_left(@splits),
      Int(@at is :op(_)),
    )

    proof sum_bounds(@steps, steps => steps, 0, step_limit)

    // The active lanes run until they have to wait for the others, and then those have their turn.
    rejoin = @splits.last()?.rejoin else kernel.code.size
    if @active != 0 and @at != :instruction(rejoin) {
      spec before = self
      @advance(kernel, plan, around, rejoin, step_limit, edit branches, edit ledger)
      prove if plan.is_empty_for(kernel) { @is_as_alone(lanes, kernel, around) } by {
        runs_add_up(before, self, lanes, kernel, around)
      }
    } else if @splits.is_empty() {
      @shares = proof_only(
        range_list(0, branches.size).map(index => branches[index].since(counts_before[index]))
      )
      return
    } else {
      @end_side(proof_only(kernel), proof_only(plan), edit branches)
    }
  }
}

inline fn Warp.start(
  edit self,
  kernel: ProofOnly<Kernel>,
  plan: Plan,
  lanes: Mask,
  around: Surroundings,
) {
  proved require @file.fits(kernel, plan)
  claim @file.fits(kernel, plan)
  claim if plan.is_empty_for(kernel) { @is_as_alone(lanes, kernel, around) }
  claim @splits.is_empty()
    and @at == :instruction(0)
    and @active == lanes
    and @steps == [0; lane_count]
  claim @issued == 0 and @idle_at_branches == 0 and @history.is_empty()
  claim @stopped == 0 and @spent() == Sums {}

  // No pixel can see what an earlier one stored.
  claim @file.has_blank_memory()

  @file.start(plan, around)
  @splits.clear()
  @history = proof_only([])
  if @stopped != 0 { @stops.fill(none) }
  (@at, @active, @absent, @stopped) = (:instruction(0), lanes, ~lanes, 0)
  (@steps, @issued, @idle_at_branches, @idle_stopped) = ([0; lane_count], 0, 0, 0)
}

pub fn Warp.outcome(self, lane: Lane) -> Outcome {
  claim (result is :finished(_)) == not has(@stopped, lane)
  claim if result is :finished(color) { color == @file.colors.of(lane) }

  @stops[lane] else :finished(@file.colors.of(lane))
}

pub spec fn Warp.has_ended(self, lane: Lane, end: Position, step_limit: Int) -> Bool {
  match @outcome(lane) {
    :finished(_) => @place_of(lane) == Place.instruction(end)
    :runaway(at) => @steps[lane] == step_limit and at < end
    :bad_address(_) => has(@stopped, lane)
  }
}

internal spec fn Warp.share_of(self, branch: Int) -> BranchShare {
  @shares.get(branch) else BranchShare {}
}

pub spec fn Warp.is_over(self) -> Bool { @splits.is_empty() }

pub spec fn Warp.is_within(self, step_limit: Int) -> Bool {
  every lane in 0..lane_count { 0 <= @steps[lane] <= step_limit }
}

pub fn Warp.tally(self) -> Tally {
  proved require @is_over()
  claim never panics except [too_many_steps]
  claim result.issued == @issued and result.idle_at_branches == @idle_at_branches
  claim every part: Part { part_of(result, part) == @spent().of(part) }

  // So the rule on Tally holds by proof, and not only because it's tested as the record is made.
  prove @steps.sum() + @idle_at_branches + @idle_stopped + @absent.count_ones() * @issued
    == 32 * @issued

  Tally {
    issued: @issued,
    active: as_count(@steps.sum()),
    idle_at_branches: @idle_at_branches,
    idle_stopped: @idle_stopped,
    idle_off_picture: as_count(@absent.count_ones() * @issued),
  }
}
