// How lanes part at a branch, and how they rejoin.
//
// When the active lanes disagree at a branch, those for which it's true run first, and the others
// are parked on a stack. At the branch's rejoin point the two groups trade places, and when the
// second gets there too, they run on as one.
part of warp

// A branch at which lanes disagreed, and haven't rejoined yet. An idle lane is parked in just one
// split, and that split's branch takes the blame for it.
type Split {
  branch: Size,
  rejoin: Position,
  parked: Mask,
  parked_at: Place,
  parked_since: Size,  // How many instructions had been issued.
}

// The active lanes have disagreed at this branch. One side runs on, and the other is parked.
inline fn Warp.split(
  edit self,
  kernel: Kernel,
  plan: ProofOnly<Plan>,
  index: Size,
  true_lanes: Mask,
  if_true: Place,
  if_false: Place,
  edit branches: [BranchTally],
) {
  proved require (true_lanes & ~@active) == 0
  proved require can_part(kernel, plan, @splits, index, if_true, if_false)
  proved require branches.size == kernel.branches.size
  claim never panics except [too_many_steps]
  claim @is_on_course(kernel, plan)
  claim @has_charged(old self, idle_of(branches), idle_of(old branches))
  claim @has_blamed(old self, old @active & ~@active, index) and (@active & ~old @active) == 0

  // The lanes will rejoin at the branch's immediate post-dominator.
  claim @splits.last() is some(newest)
    and newest.branch == index
    and kernel.is_immediate_post_dominator(kernel.branches[index].at, newest.rejoin)
  claim @has_same_lanes(old self)

  // Each active lane goes to its own side, and no other lane moves.
  claim every lane in 0..lane_count {
    side = if has(true_lanes, lane) { if_true } else { if_false }
    @place_of(lane) == if has(old @active, lane) { side } else { (old self).place_of(lane) }
  }

  branch = kernel.branches[index]
  rejoin = kernel.rejoin_point(branch)
  branches[index].splits = as_count(branches[index].splits + 1)
  proof the_sides_meet_first(kernel, index, goal(kernel, @splits))

  // If the true side has no instructions, it would be over at once, so it's parked instead.
  if branch.if_true == rejoin {
    @park_at_rejoin(proof_only(kernel), plan, index, rejoin, true_lanes, if_true, edit branches)
    @at = if_false
  } else if branch.if_false == rejoin {
    @park_at_rejoin(
      proof_only(kernel),
      plan,
      index,
      rejoin,
      @active & ~true_lanes,
      if_false,
      edit branches,
    )
    @at = if_true
  } else {
    @park(index, rejoin, @active & ~true_lanes, if_false)
    @at = if_true
  }
}

// The running side of the newest split is over, since its lanes have arrived or have all stopped.
// If the other side has yet to run, the two trade places.
inline fn Warp.end_side(
  edit self,
  kernel: ProofOnly<Kernel>,
  plan: ProofOnly<Plan>,
  edit branches: [BranchTally],
) {
  proved require @is_on_course(kernel, plan)
  proved require not @splits.is_empty()
  proved require @active == 0 or @at == :instruction(@splits[@splits.size - 1].rejoin)
  proved require branches.size == kernel.branches.size
  claim never panics except [too_many_steps]
  claim @has_same_lanes(old self)
  claim every lane in 0..lane_count { @place_of(lane) == (old self).place_of(lane) }
  claim @is_on_course(kernel, plan)
  claim @has_charged(old self, idle_of(branches), idle_of(old branches))

  // The two sides only run as one when both are at the rejoin point.
  spec newest = (old @splits)[(old @splits).size - 1]
  claim if newest.parked_at == :instruction(newest.rejoin) {
    @active == (old @active | newest.parked) and @splits.size == (old @splits).size - 1
  } else {
    @active == newest.parked and @splits.size == (old @splits).size
  }

  claim every lane in 0..lane_count {
    has(@active, lane)
      or @waits_for(lane)
        == if has(old @active, lane) { newest.branch } else { (old self).waits_for(lane) }
  }

  claim sides_left(@splits) < sides_left(old @splits)

  proof goals_are_rejoin_points(kernel, newest.branch)
  arrived = @active
  split = @unpark(edit branches)
  @at = split.parked_at
  if split.parked_at != :instruction(split.rejoin) {
    @park(split.branch, split.rejoin, arrived, :instruction(split.rejoin))
  }
}

inline fn Warp.park(edit self, branch: Size, rejoin: Position, lanes: Mask, place: Place) {
  proved require (lanes & ~@active) == 0
  claim @has_same_lanes(old self) and @has_moved(old self, lanes, place)
  claim @active == (old @active & ~lanes)
  claim @splits
    == old @splits
      + [Split { branch, rejoin, parked: lanes, parked_at: place, parked_since: @issued }]
  claim @has_charged_nothing(old self)
  claim @has_blamed(old self, lanes, branch)

  proof counts_divide(@active, lanes)
  @splits.push(Split { branch, rejoin, parked: lanes, parked_at: place, parked_since: @issued })
  @active &= ~lanes
}

// Parks lanes that have nothing to run before the rejoin point. Those that left a loop by the same
// branch on earlier passes will wake at the same time, so they share one split.
inline fn Warp.park_at_rejoin(
  edit self,
  kernel: ProofOnly<Kernel>,
  plan: ProofOnly<Plan>,
  branch: Size,
  rejoin: Position,
  lanes: Mask,
  place: Place,
  edit branches: [BranchTally],
) {
  proved require (lanes & ~@active) == 0
  proved require is_nested(kernel, plan, @splits), branch < kernel.branches.size
  proved require rejoin == kernel.rejoin_point(kernel.branches[branch])
  proved require is_bound_for(kernel, plan, place, kernel.goal_of(branch))
  proved require kernel.must_pass(kernel.goal_of(branch), goal(kernel, @splits))
  proved require branches.size == kernel.branches.size
  claim never panics except [too_many_steps]
  claim is_nested(kernel, plan, @splits)
  claim @splits.last() is some(newest) and newest.branch == branch and newest.rejoin == rejoin
  claim @has_same_lanes(old self) and @has_moved(old self, lanes, place)
  claim @active == (old @active & ~lanes)
  claim @has_charged(old self, idle_of(branches), idle_of(old branches))
  claim @has_blamed(old self, lanes, branch)

  if @splits.last() is some(newest) and newest.branch == branch and newest.parked_at == place {
    earlier = @unpark(edit branches).parked
    @park(branch, rejoin, earlier | lanes, place)
  } else {
    @park(branch, rejoin, lanes, place)
  }
}

// Makes the newest split's lanes active too, and blames its branch for the time that they waited.
inline fn Warp.unpark(edit self, edit branches: [BranchTally]) -> Split {
  proved require @splits.last() is some(newest) and newest.branch < branches.size
  claim never panics except [too_many_steps]
  claim @active == (old @active | result.parked) and (old @active & result.parked) == 0
  claim old @splits == @splits + [result]
  claim @has_same_lanes(old self) and @has_moved(old self, result.parked, @at)
  claim @has_charged(old self, idle_of(branches), idle_of(old branches))
  claim @has_blamed(old self, result.parked, none)

  split = @splits.pop() else panic("a side belongs to a split")

  // No older split holds a lane of either side, so the sides can merge.
  prove every i in 0..@splits.size { (@splits[i].parked & @active) == 0 }
  prove every older in @splits { (older.parked & split.parked) == 0 }
  prove every older in @splits { (older.parked & (@active | @stopped)) == 0 }
  prove (split.parked & (@active | @stopped)) == 0

  idle = split.parked.count_ones() * (@issued - split.parked_since)
  @idle_at_branches = as_count(@idle_at_branches + idle)
  branches[split.branch].idle = as_count(branches[split.branch].idle + idle)

  proof counts_add(@active, split.parked)
  @active |= split.parked
  split
}
