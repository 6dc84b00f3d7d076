// The plain version of the counts. It replays the paths that lanes take alone, by recursion in
// place of a stack, and at each instruction it asks every lane what it's doing.
import ../src/kernel { Kernel }
import ../src/profile { Counts }
import ../src/tally { BranchTally, Tally }
import ./lone_lane { Run }

type Status = running | waiting(branch: Int) | stopped | absent

type Replay {
  kernel: Kernel,
  runs: List<Run?>,
  statuses: List<Status>,
  steps_done: List<Int>,
  history: List<Status> = [],  // Each lane's status at each instruction.
  positions: List<Int> = [],   // Where each of those instructions is.
  branches: List<BranchTally>,
}

// There's a run for each of the thirty-two lanes, or none for a lane with no pixel.
pub fn count(kernel: Kernel, runs: [Run?]) -> (Tally, List<BranchTally>) {
  replay = replay_of(kernel, runs)
  (tally_of(replay.history), replay.branches)
}

pub fn count_instructions(kernel: Kernel, runs: [Run?]) -> List<Counts> {
  replay = replay_of(kernel, runs)
  var histories = List.filled(kernel.code.size, List<Status>())
  for step, at in replay.positions { histories[at].extend(replay.history[32 * step..][..32]) }

  List.filled_by(kernel.code.size, at => Counts {
    tally: tally_of(histories[at]),
    runaways: runs.count(run => run?.outcome == :runaway(at)),
    bad_addresses: runs.count(run => run?.outcome == :bad_address(at)),
  })
}

fn replay_of(kernel: Kernel, runs: [Run?]) -> Replay {
  var replay = Replay {
    kernel,
    runs,
    statuses: runs.map(run => if run is none { Status.absent } else { Status.running }),
    steps_done: List.filled(32, 0),
    branches: List.filled(kernel.branches.size, BranchTally {}),
  }

  replay.play(0, kernel.code.size)
  for status in replay.history {
    if status is :waiting(branch) { replay.branches[branch].idle += 1 }
  }

  replay
}

fn tally_of(history: [Status]) -> Tally {
  Tally {
    issued: history.size / 32,
    active: history.count(status => status is :running),
    idle_at_branches: history.count(status => status is :waiting(_)),
    idle_stopped: history.count(status => status is :stopped),
    idle_off_picture: history.count(status => status is :absent),
  }
}

fn Replay.running(self) -> List<Int> {
  List.filled_by(32, lane => Int(lane)).filter(lane => @statuses[lane] is :running)
}

fn Replay.run(self, lane: Int) -> read Run { @runs[lane] else panic("the lane has a pixel") }

fn Replay.is_spent(self, lane: Int) -> Bool { @steps_done[lane] == @run(lane).path.size }

fn Replay.set_unless_stopped(edit self, lanes: [Int], status: Status) {
  for lane in lanes {
    if @statuses[lane] is not :stopped { @statuses[lane] = status }
  }
}

// Plays the running lanes from one position until they reach another.
fn Replay.play(edit self, from: Int, until: Int) {
  var at = from
  while at != until {
    @set_unless_stopped(@running().filter(lane => @is_spent(lane)), :stopped)
    lanes = @running()
    if lanes.is_empty() { return }

    @history.extend(@statuses)
    @positions.push(at)
    for lane in lanes {
      if @run(lane).path[@steps_done[lane]] != at { panic("lane {lane} isn't at {at}") }
      @steps_done[lane] += 1
      if @is_spent(lane) and @run(lane).outcome is :bad_address(_) { @statuses[lane] = :stopped }
    }

    at = match @kernel.code[at] {
      :compute(_) => at + 1
      :jump(to) => to
      :branch(index) => @play_branch(index, lanes)
    }
  }
}

// Returns the position from which the lanes go on together.
fn Replay.play_branch(edit self, index: Int, lanes: [Int]) -> Int {
  branch = copy @kernel.branches[index]
  @branches[index].issued += 1
  yes = lanes.filter(lane => @run(lane).true_steps.has(@steps_done[lane] - 1))
  no = lanes.filter(lane => not yes.has(lane))
  if no.is_empty() { return branch.if_true }
  if yes.is_empty() { return branch.if_false }

  @branches[index].splits += 1
  rejoin = @kernel.rejoin_point(branch)
  @set_unless_stopped(no, :waiting(index))
  @play(branch.if_true, rejoin)
  @set_unless_stopped(yes, :waiting(index))
  @set_unless_stopped(no, :running)
  @play(branch.if_false, rejoin)
  @set_unless_stopped(yes, :running)
  rejoin
}
