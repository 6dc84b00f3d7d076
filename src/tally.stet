// Counts of where the processor's effort went. A lane step is one lane's part in one instruction.
import ./lane_vectors { lane_count }

// Counts stop at 2^56, which would take the quickest render some days to reach.
pub inline fn as_count(steps: Int) -> Size {
  proved require steps >= 0
  claim result == steps

  Size.of(steps) else too_many_steps()
}

pub fn too_many_steps() -> never { panic("a count of steps has passed 2^56") }

// Each of the five numbers is counted separately, so the rule below is a real check on them.
// costs.stet has two other shapes of these counts, and says why.
pub data Tally {
  issued: Size = 0,            // Instructions, each of which takes thirty-two lane steps.
  active: Size = 0,            // Steps in which the lane ran the instruction.
  idle_at_branches: Size = 0,  // Steps in which it was masked, since it had gone another way.
  idle_stopped: Size = 0,      // Steps after it was stopped as a runaway or for a bad address.
  idle_off_picture: Size = 0,  // Steps of a lane whose pixel would be past the picture's edge.
} where active + idle_at_branches + idle_stopped + idle_off_picture == lane_count * issued

pub fn Tally.idle(self) -> Int {
  claim @active + result == 32 * @issued

  @idle_at_branches + @idle_stopped + @idle_off_picture
}

pub fn Tally.plus(self, other: Tally) -> Tally {
  Tally {
    issued: as_count(@issued + other.issued),
    active: as_count(@active + other.active),
    idle_at_branches: as_count(@idle_at_branches + other.idle_at_branches),
    idle_stopped: as_count(@idle_stopped + other.idle_stopped),
    idle_off_picture: as_count(@idle_off_picture + other.idle_off_picture),
  }
}

internal spec fn Tally.is_sum_of(self, parts: [Tally]) -> Bool {
  @issued == parts.sum(part => part.issued)
    and @active == parts.sum(part => part.active)
    and @idle_at_branches == parts.sum(part => part.idle_at_branches)
    and @idle_stopped == parts.sum(part => part.idle_stopped)
    and @idle_off_picture == parts.sum(part => part.idle_off_picture)
}

internal fn Tally.minus(self, part: Tally) -> Tally {
  Tally {
    issued: @issued - part.issued,
    active: @active - part.active,
    idle_at_branches: @idle_at_branches - part.idle_at_branches,
    idle_stopped: @idle_stopped - part.idle_stopped,
    idle_off_picture: @idle_off_picture - part.idle_off_picture,
  }
}

pub data BranchTally {
  issued: Size = 0,  // How often the branch was issued.
  splits: Size = 0,  // How often the active lanes disagreed at it.
  idle: Size = 0,    // The steps that lanes spent masked because of those splits.
}

pub fn BranchTally.plus(self, other: BranchTally) -> BranchTally {
  BranchTally {
    issued: as_count(@issued + other.issued),
    splits: as_count(@splits + other.splits),
    idle: as_count(@idle + other.idle),
  }
}

pub spec fn idle_of(branches: [BranchTally]) -> [Size] { branches.map(branch => branch.idle) }

// What one patch added to a branch's tally.
internal spec data BranchShare { issued: Int = 0, splits: Int = 0, idle: Int = 0 }

internal spec fn BranchTally.since(self, before: BranchTally) -> BranchShare {
  BranchShare {
    issued: @issued - before.issued,
    splits: @splits - before.splits,
    idle: @idle - before.idle,
  }
}
