// Runs a kernel in thirty-two lanes that share one program counter.
//
// When the active lanes disagree at a branch, those for which it's true run first, and the others
// are parked on a stack. At the branch's rejoin point the two groups trade places, and when the
// second gets there too, they run on as one.
import masks
import ./kernel { Kernel, Position }
import ./lane_file { Color, Lane, LaneFile, Mask, Surroundings, has, lane_count }
import ./tally { BranchTally, Tally }

// How a lane ended. A lane that never paints finishes black.
pub type Outcome =
  | finished(Color)
  | runaway(at: Position)      // It had used all its steps when it came to this instruction.
  | bad_address(at: Position)  // This load, store or look-up named a cell that doesn't exist.

// A branch at which lanes disagreed, and haven't rejoined yet. An idle lane is parked in just one
// split, and that split's branch takes the blame for it.
type Split {
  branch: Size,
  rejoin: Position,
  parked: Mask,
  parked_at: Position,
  parked_since: Size,  // How many instructions had been issued.
}

pub type Warp {
  file: LaneFile,
  at: Position = 0,
  active: Mask,
  splits: List<Split> = [],  // Each has fewer lanes than the one below, so there are at most 31.
  stops: [Outcome?; lane_count] = [none; lane_count],
  pub readonly steps: [Int; lane_count] = [0; lane_count],  // The instructions that each lane ran.
  absent: Mask,                                             // The lanes that have no pixel.
  stopped: Mask = 0,
  issued: Size = 0,
  idle_at_branches: Size = 0,
  idle_stopped: Size = 0,
}

// Runs the given lanes until each has finished or been stopped, and adds to the branches' counts.
//
// The step limit is on each lane's own steps. A limit on the warp's would let a slow lane cut its
// neighbors short, and their pixels would differ from what they'd make alone.
pub simd fn run(
  kernel: Kernel,
  lanes: Mask,
  around: Surroundings,
  step_limit: Size,
  edit branches: [BranchTally],
) -> Warp {
  require branches.size == kernel.branches.size

  file = LaneFile.new(kernel.register_count, kernel.memory_size)
  var warp = Warp { file, active: lanes, absent: ~lanes }
  loop {
    rejoin = warp.splits.last()?.rejoin else kernel.code.size
    if warp.active != 0 and warp.at != rejoin {
      warp.advance(kernel, around, rejoin, step_limit, edit branches)
    } else if warp.splits.is_empty() {
      return warp
    } else {
      warp.end_side(edit branches)
    }
  }
}

pub fn Warp.outcome(self, lane: Lane) -> Outcome { @stops[lane] else :finished(@file.colors[lane]) }

pub fn Warp.tally(self) -> Tally {
  Tally {
    issued: @issued,
    active: @steps.sum(),
    idle_at_branches: @idle_at_branches,
    idle_stopped: @idle_stopped,
    idle_off_picture: @absent.count_ones() * @issued,
  }
}

// Why a stretch of instructions under one mask came to an end.
type Pause = arrived | out_of_steps | faulted(Mask) | disagreed(branch: Size, true_lanes: Mask)

// Issues instructions for as long as the mask can stay the same, and then changes it. Steps are
// counted once for the whole stretch, which keeps that work out of the inner loop.
inline fn Warp.advance(
  edit self,
  kernel: Kernel,
  around: Surroundings,
  rejoin: Position,
  step_limit: Size,
  edit branches: [BranchTally],
) {
  allowance = step_limit - @most_active_steps()
  (issued, pause) = @run_stretch(kernel, around, rejoin, allowance, edit branches)
  @issued += issued
  @idle_stopped += @stopped.count_ones() * issued
  for lane in 0..lane_count {
    @steps[lane] += if has(@active, lane) { issued } else { 0 }
  }

  match pause {
    :arrived => {}
    :out_of_steps => @stop(@exhausted_lanes(step_limit), :runaway(@at))
    :faulted(lanes) => {
      @stop(lanes, :bad_address(@at))
      @at += 1
    }
    :disagreed(branch, true_lanes) => {
      branches[branch].splits += 1
      @split(kernel, branch, true_lanes)
    }
  }
}

// Returns how many instructions were issued, which is at most `allowance`, and why it went no
// further.
inline fn Warp.run_stretch(
  edit self,
  kernel: Kernel,
  around: Surroundings,
  rejoin: Position,
  allowance: Int,
  edit branches: [BranchTally],
) -> (Int, Pause) {
  var issued = 0
  while @at != rejoin {
    if issued >= allowance { return (issued, :out_of_steps) }
    issued += 1
    match kernel.code[@at] {
      :compute(operation) => {
        faulted = @file.execute(operation, @active, around)
        if faulted != 0 { return (issued, :faulted(faulted)) }
        @at += 1
      }
      :jump(to) => @at = to
      :branch(index) => {
        branch = kernel.branches[index]
        branches[index].issued += 1
        true_lanes = @file.true_lanes(branch.condition) & @active
        if true_lanes != 0 and true_lanes != @active {
          return (issued, :disagreed(index, true_lanes))
        }

        @at = if true_lanes != 0 { branch.if_true } else { branch.if_false }
      }
    }
  }

  (issued, :arrived)
}

inline fn Warp.most_active_steps(self) -> Int {
  var most = 0
  for lane in 0..lane_count {
    most = max(most, if has(@active, lane) { @steps[lane] } else { 0 })
  }

  most
}

fn Warp.exhausted_lanes(self, step_limit: Size) -> Mask {
  @active & masks.bitmask_x32(lane => @steps[lane] >= step_limit)
}

// Takes active lanes out of the warp for good. No split holds them, so they never come back.
fn Warp.stop(edit self, lanes: Mask, outcome: Outcome) {
  @active &= ~lanes
  @stopped |= lanes
  for lane in 0..lane_count {
    if has(lanes, lane) { @stops[lane] = outcome }
  }
}

fn Warp.split(edit self, kernel: Kernel, index: Size, true_lanes: Mask) {
  branch = kernel.branches[index]
  @splits.push(Split {
    branch: index,
    rejoin: kernel.rejoin_point(branch),
    parked: @active & ~true_lanes,
    parked_at: branch.if_false,
    parked_since: @issued,
  })

  @active = true_lanes
  @at = branch.if_true
}

// The running side of the newest split is over, since its lanes have arrived or have all stopped.
fn Warp.end_side(edit self, edit branches: [BranchTally]) {
  split = @splits.pop() else panic("a side belongs to a split")
  idle = split.parked.count_ones() * (@issued - split.parked_since)
  @idle_at_branches += idle
  branches[split.branch].idle += idle

  @at = split.parked_at
  if split.parked_at == split.rejoin {
    @active |= split.parked
  } else {
    @splits.push(Split { ..split, parked: @active, parked_at: split.rejoin, parked_since: @issued })
    @active = split.parked
  }
}
