// What it means for lanes to rejoin in the right place. None of this is compiled.
part of warp

// Returns where the active lanes have to stop and wait.
spec fn next_rejoin(kernel: Kernel, splits: [Split]) -> Position {
  splits.last()?.rejoin else kernel.code.size
}

// Returns the same place, or `nowhere` if they parted at a branch that has no path to the end.
spec fn goal(kernel: Kernel, splits: [Split]) -> Int {
  if splits.last() is some(newest) { kernel.goal_of(newest.branch) } else { kernel.code.size }
}

// Whether lanes that go on from this place can't finish without passing the goal.
spec fn is_bound_for(kernel: Kernel, plan: Plan, place: Place, end: Int) -> Bool {
  kernel.must_pass(position_of(plan, place), end)
    and if place is :op(number) { plan.is_midway(number) }
}

// Whether each split ends at its branch's immediate post-dominator, which its parked lanes haven't
// gone past, and which comes no later than the end of the split below.
spec fn is_nested(kernel: Kernel, plan: Plan, splits: [Split]) -> Bool {
  newest = splits.last() else return true
  older = splits[..splits.size - 1]
  kernel.branches.get(newest.branch) is some(branch)
    and newest.rejoin == kernel.rejoin_point(branch)
    and (newest.parked == 0 or is_bound_for(kernel, plan, newest.parked_at, goal(kernel, splits)))
    and kernel.must_pass(goal(kernel, splits), goal(kernel, older))
    and is_nested(kernel, plan, older)
}

// Whether no lane has gone past the place where it has to rejoin the others.
spec fn Warp.is_on_course(self, kernel: Kernel, plan: Plan) -> Bool {
  is_nested(kernel, plan, @splits)
    and (@active == 0 or is_bound_for(kernel, plan, @at, goal(kernel, @splits)))
}

// Whether the active lanes are at this branch, and the two places are its sides.
spec fn can_part(
  kernel: Kernel,
  plan: Plan,
  splits: [Split],
  index: Size,
  if_true: Place,
  if_false: Place,
) -> Bool {
  outer = goal(kernel, splits)
  is_nested(kernel, plan, splits)
    and kernel.branches.get(index) is some(branch)
    and nowhere <= outer <= kernel.code.size
    and branch.at != outer
    and kernel.must_pass(branch.at, outer)
    and is_at(plan, if_true, branch.if_true)
    and is_at(plan, if_false, branch.if_false)
}

spec fn is_at(plan: Plan, place: Place, position: Int) -> Bool {
  position_of(plan, place) == position and if place is :op(number) { plan.is_midway(number) }
}

// Whether the lanes got to the pause from this position without going past the rejoin point.
spec fn Pause.is_before(
  self,
  kernel: Kernel,
  plan: Plan,
  from: Position,
  rejoin: Position,
) -> Bool {
  match self {
    :arrived(at) | :out_of_steps(at) => kernel.stays_before(from, at, rejoin)
    :faulted(_, _, next) | :repeating(_, next) => {
      is_at(plan, next, position_of(plan, next))
        and kernel.stays_before(from, position_of(plan, next), rejoin)
    }
    :disagreed(index, _, if_true, if_false) => {
      kernel.branches.get(index) is some(branch)
        and branch.at != rejoin
        and kernel.stays_before(from, branch.at, rejoin)
        and is_at(plan, if_true, branch.if_true)
        and is_at(plan, if_false, branch.if_false)
    }
  }
}

proof fn the_goal_is_the_next_rejoin(kernel: Kernel, plan: Plan, splits: [Split]) {
  require plan.follows(kernel), is_nested(kernel, plan, splits)

  spec rejoin = next_rejoin(kernel, splits)
  claim rejoin <= kernel.code.size and (plan.ops.is_empty() or plan.is_head(rejoin))
  claim goal(kernel, splits) == rejoin or goal(kernel, splits) == nowhere
}
