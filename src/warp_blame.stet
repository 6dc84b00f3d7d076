// What it means for each idle step to be blamed on the right branch. None of this is compiled.
part of warp

// Some instructions that were issued, and the splits in which lanes were parked all that time.
spec data Stretch { length: Int, splits: [Split] }

// Returns the branch at which a parked lane parted from those that are running.
spec fn Warp.waits_for(self, lane: Lane) -> Size? {
  if has(@active, lane) { none } else { holder(@splits, lane)?.branch }
}

// Whether these lanes are now waiting at this branch, and the others' blame is as it was.
spec fn Warp.has_blamed(self, before: Warp, lanes: Mask, branch: Size?) -> Bool {
  every lane in 0..lane_count {
    @waits_for(lane) == if has(lanes, lane) { branch } else { before.waits_for(lane) }
  }
}

spec fn lanes_waiting(splits: [Split], branch: Int) -> Int {
  splits.sum(split => if split.branch == branch { split.parked.count_ones() } else { 0 })
}

// Returns the steps that lanes have spent parked at a branch, going by each instruction that was
// issued.
pub spec fn Warp.time_waited(self, branch: Int) -> Int {
  @history.sum(stretch => stretch.length * lanes_waiting(stretch.splits, branch))
}

// Returns the part of that which has been counted. A parked lane's is counted when its wait ends.
spec fn Warp.time_counted(self, branch: Int) -> Int {
  @time_waited(branch)
    - lanes_waiting(@splits, branch) * @issued
    + @splits.sum(split => if split.branch == branch {
      split.parked.count_ones() * split.parked_since
    } else {
      0
    })
}

// Whether each branch has been given the waits at it that have ended, and the warp has their total.
spec fn Warp.has_charged(self, before: Warp, idle: [Size], idle_before: [Size]) -> Bool {
  idle.size == idle_before.size
    and idle.sum() - idle_before.sum() == @idle_at_branches - before.idle_at_branches
    and every branch in 0..idle.size {
      idle[branch] - idle_before[branch] == @time_counted(branch) - before.time_counted(branch)
    }
}

// Whether no wait has ended.
spec fn Warp.has_charged_nothing(self, before: Warp) -> Bool {
  @idle_at_branches == before.idle_at_branches
    and every branch: Size { @time_counted(branch) == before.time_counted(branch) }
}
