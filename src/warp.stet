// Runs a kernel in thirty-two lanes that share one program counter.
//
// When the active lanes disagree at a branch, those for which it's true run first, and the others
// are parked on a stack. At the branch's rejoin point the two groups trade places, and when the
// second gets there too, they run on as one.
part warp_lemmas

import masks
import ./kernel { Kernel, Position }
import ./lane_file { Color, Lane, LaneFile, Mask, Surroundings, has, lane_count }
import ./tally { BranchTally, Tally }

// How a lane ended. A lane that never paints finishes black.
pub type Outcome =
  | finished(Color)
  | runaway(at: Position)      // It had used all its steps when it came to this instruction.
  | bad_address(at: Position)  // This load, store or look-up named a cell that doesn't exist.

// A branch at which lanes disagreed, and haven't rejoined yet. An idle lane is parked in just one
// split, and that split's branch takes the blame for it.
type Split {
  branch: Size,
  rejoin: Position,
  parked: Mask,
  parked_at: Position,
  parked_since: Size,  // How many instructions had been issued.
}

pub type Warp {
  pub readonly file: LaneFile,
  at: Position = 0,
  active: Mask,
  splits: List<Split> = [],  // Each has fewer lanes than the one below, so there are at most 31.
  stops: [Outcome?; lane_count] = [none; lane_count],
  pub readonly steps: [Int; lane_count] = [0; lane_count],  // The instructions that each lane ran.
  absent: Mask,                                             // The lanes that have no pixel.
  pub readonly stopped: Mask = 0,
  pub readonly issued: Size = 0,
  idle_at_branches: Size = 0,
  idle_stopped: Size = 0,
}
  // Each lane is in just one place: active, parked in one split, stopped or absent.
  claim (@active & @stopped) == 0
  claim every split in @splits { (split.parked & (@active | @stopped)) == 0 }
  claim every i in 0..@splits.size {
    every j in 0..i { (@splits[i].parked & @splits[j].parked) == 0 }
  }

  claim @active.count_ones() + parked_count(@splits) + @stopped.count_ones() + @absent.count_ones()
    == 32

  // Each instruction has taken thirty-two lane steps. A parked lane's are counted when its wait
  // ends.
  claim @steps.sum()
      + @idle_at_branches
      + uncounted_idle(@splits, @issued)
      + @idle_stopped
      + @absent.count_ones() * @issued
    == 32 * @issued

// Runs the given lanes until each has finished or been stopped, and adds to the branches' counts.
//
// The step limit is on each lane's own steps. A limit on the warp's would let a slow lane cut its
// neighbors short, and their pixels would differ from what they'd make alone.
pub simd fn run(
  kernel: Kernel,
  lanes: Mask,
  around: Surroundings,
  step_limit: Size,
  edit branches: [BranchTally],
) -> Warp {
  require branches.size == kernel.branches.size
  claim terminates
  claim result.is_over() and result.is_within(step_limit)

  file = LaneFile.new(kernel.register_count, kernel.memory_size)
  var warp = Warp { file, active: lanes, absent: ~lanes }
  loop {
    // Each pass runs an instruction, stops a lane, or ends one side of a split.
    invariant warp.is_within(step_limit)
    decreases (
      32 * step_limit - warp.steps.sum(),
      32 - warp.stopped.count_ones(),
      sides_left(warp.splits),
    )

    proof sum_bounds(warp.steps, steps => steps, 0, step_limit)
    rejoin = warp.splits.last()?.rejoin else kernel.code.size
    if warp.active != 0 and warp.at != rejoin {
      warp.advance(kernel, around, rejoin, step_limit, edit branches)
    } else if warp.splits.is_empty() {
      return warp
    } else {
      warp.end_side(edit branches)
    }
  }
}

pub fn Warp.outcome(self, lane: Lane) -> Outcome {
  @stops[lane] else :finished(@file.colors.of(lane))
}

pub spec fn Warp.is_over(self) -> Bool { @splits.is_empty() }

pub spec fn Warp.is_within(self, step_limit: Int) -> Bool {
  every lane in 0..lane_count { 0 <= @steps[lane] <= step_limit }
}

pub fn Warp.tally(self) -> Tally {
  proved require @is_over()

  // So the rule on Tally holds by proof, and not only because it's tested as the record is made.
  prove @steps.sum() + @idle_at_branches + @idle_stopped + @absent.count_ones() * @issued
    == 32 * @issued

  Tally {
    issued: @issued,
    active: @steps.sum(),
    idle_at_branches: @idle_at_branches,
    idle_stopped: @idle_stopped,
    idle_off_picture: @absent.count_ones() * @issued,
  }
}

// Why a stretch of instructions under one mask came to an end.
type Pause = arrived | out_of_steps | faulted(Mask) | disagreed(branch: Size, true_lanes: Mask)

// Issues instructions for as long as the mask can stay the same, and then changes it. Steps are
// counted once for the whole stretch, which keeps that work out of the inner loop.
inline fn Warp.advance(
  edit self,
  kernel: Kernel,
  around: Surroundings,
  rejoin: Position,
  step_limit: Size,
  edit branches: [BranchTally],
) {
  proved require @active != 0 and @at != rejoin and @is_within(step_limit)
  claim @is_within(step_limit)
  claim @file.differs_only_in(old @active, old @file)
  claim @steps.sum() > (old @steps).sum()
    or (@steps.sum() == (old @steps).sum() and @stopped.count_ones() > (old @stopped).count_ones())

  allowance = step_limit - @most_active_steps()
  (issued, pause) = @run_stretch(kernel, around, rejoin, allowance, edit branches)
  @count_steps(issued)

  // Some lane is active, so an instruction always adds to the steps.
  prove @steps.sum() >= (old @steps).sum() + issued by { prove @active.count_ones() >= 1 }

  match pause {
    :arrived => {}
    :out_of_steps => @stop(@exhausted_lanes(step_limit), :runaway(@at))
    :faulted(lanes) => {
      @stop(lanes, :bad_address(@at))
      @at += 1
    }
    :disagreed(branch, true_lanes) => {
      branches[branch].splits += 1
      @split(kernel, branch, true_lanes)
    }
  }
}

// Returns how many instructions were issued, which is at most `allowance`, and why it went no
// further.
inline fn Warp.run_stretch(
  edit self,
  kernel: Kernel,
  around: Surroundings,
  rejoin: Position,
  allowance: Int,
  edit branches: [BranchTally],
) -> (Size, Pause) {
  claim identical(self, Warp { ..old self, file: @file, at: @at })
  claim @file.differs_only_in(@active, old @file)
  claim if result.1 is :faulted(lanes) | :disagreed(_, lanes) { (lanes & ~@active) == 0 }
  claim result.0 <= max(allowance, 0)
  claim if result.0 == 0 and old @at != rejoin { result.1 is :out_of_steps and allowance <= 0 }

  var issued: Size = 0
  while @at != rejoin {
    decreases allowance - issued

    if issued >= allowance { return (issued, :out_of_steps) }
    issued += 1
    match kernel.code[@at] {
      :compute(operation) => {
        faulted = @file.execute(operation, @active, around)
        if faulted != 0 { return (issued, :faulted(faulted)) }
        @at += 1
      }
      :jump(to) => @at = to
      :branch(index) => {
        branch = kernel.branches[index]
        branches[index].issued += 1
        true_lanes = @file.true_lanes(branch.condition) & @active
        if true_lanes != 0 and true_lanes != @active {
          return (issued, :disagreed(index, true_lanes))
        }

        @at = if true_lanes != 0 { branch.if_true } else { branch.if_false }
      }
    }
  }

  (issued, :arrived)
}

inline fn Warp.count_steps(edit self, issued: Size) {
  claim @active == old @active and @stopped == old @stopped
  claim @steps.sum() == (old @steps).sum() + @active.count_ones() * issued

  @issued += issued
  @idle_stopped += @stopped.count_ones() * issued
  add_steps(edit @steps, @active, issued)
}

inline fn add_steps(edit steps: [Int; lane_count], lanes: Mask, count: Size) {
  claim steps.sum() == (old steps).sum() + lanes.count_ones() * count
  claim every k in 0..lane_count {
    steps[k] == (old steps)[k] + if has(lanes, k) { count } else { 0 }
  }

  for lane in 0..lane_count {
    invariant steps.sum() == (old steps).sum() + count_below(lanes, lane) * count

    proof count_below_grows(lanes, lane)
    steps[lane] += if has(lanes, lane) { count } else { 0 }
  }
}

inline fn Warp.most_active_steps(self) -> Int {
  claim every k in 0..lane_count {
    if has(@active, k) { @steps[k] <= result }
  }

  claim result == 0 or any k in 0..lane_count { has(@active, k) and @steps[k] == result }

  var most = 0
  for lane in 0..lane_count {
    most = max(most, if has(@active, lane) { @steps[lane] } else { 0 })
  }

  most
}

fn Warp.exhausted_lanes(self, step_limit: Size) -> Mask {
  @active & masks.bitmask_x32(lane => @steps[lane] >= step_limit)
}

// Takes active lanes out of the warp for good. No split holds them, so they never come back.
fn Warp.stop(edit self, lanes: Mask, outcome: Outcome) {
  proved require (lanes & ~@active) == 0
  claim if lanes != 0 { @stopped.count_ones() > (old @stopped).count_ones() }

  proof counts_divide(@active, lanes)
  proof counts_add(@stopped, lanes)
  @active &= ~lanes
  @stopped |= lanes
  for lane in 0..lane_count {
    if has(lanes, lane) { @stops[lane] = outcome }
  }
}

fn Warp.split(edit self, kernel: Kernel, index: Size, true_lanes: Mask) {
  proved require (true_lanes & ~@active) == 0

  proof counts_divide(@active, true_lanes)
  branch = kernel.branches[index]
  @splits.push(Split {
    branch: index,
    rejoin: kernel.rejoin_point(branch),
    parked: @active & ~true_lanes,
    parked_at: branch.if_false,
    parked_since: @issued,
  })

  @active = true_lanes
  @at = branch.if_true
}

// The running side of the newest split is over, since its lanes have arrived or have all stopped.
fn Warp.end_side(edit self, edit branches: [BranchTally]) {
  claim @steps == old @steps and @stopped == old @stopped
  claim sides_left(@splits) < sides_left(old @splits)

  split = @splits.pop() else panic("a side belongs to a split")

  // No older split holds a lane of either side, so the sides can merge or trade places.
  prove every i in 0..@splits.size { (@splits[i].parked & @active) == 0 }
  prove every older in @splits { (older.parked & split.parked) == 0 }
  prove every older in @splits { (older.parked & (@active | @stopped)) == 0 }
  prove (split.parked & (@active | @stopped)) == 0

  idle = split.parked.count_ones() * (@issued - split.parked_since)
  @idle_at_branches += idle
  branches[split.branch].idle += idle

  @at = split.parked_at
  if split.parked_at == split.rejoin {
    proof counts_add(@active, split.parked)
    @active |= split.parked
  } else {
    @splits.push(Split { ..split, parked: @active, parked_at: split.rejoin, parked_since: @issued })
    @active = split.parked
  }
}
