// The terms and lemmas that the warp's proofs use. None of this is compiled.
part of warp

spec fn parked_count(splits: [Split]) -> Int { splits.sum(split => split.parked.count_ones()) }

// The steps that the lanes which are parked now have spent waiting so far.
spec fn uncounted_idle(splits: [Split], issued: Int) -> Int {
  parked_count(splits) * issued
    - splits.sum(split => split.parked.count_ones() * split.parked_since)
}

// Returns the split in which a lane is parked.
spec fn holder(splits: [Split], lane: Lane) -> Split? {
  claim if result is some(split) { splits.has(split) and has(split.parked, lane) }

  newest = try splits.last()
  if has(newest.parked, lane) { newest } else { holder(splits[..splits.size - 1], lane) }
}

// Returns where a lane will go on from, unless it's stopped or has no pixel.
spec fn Warp.place_of(self, lane: Lane) -> Place? {
  if has(@active, lane) { @at } else { holder(@splits, lane)?.parked_at }
}

// Whether these lanes are now at this place, and all the others are where they were.
spec fn Warp.has_moved(self, before: Warp, lanes: Mask, place: Place?) -> Bool {
  every lane in 0..lane_count {
    @place_of(lane) == if has(lanes, lane) { place } else { before.place_of(lane) }
  }
}

// Whether no lane has run or been stopped.
spec fn Warp.has_same_lanes(self, before: Warp) -> Bool {
  identical(
    (@file, @passes, @stops, @steps, @stopped, @absent, @issued, @idle_stopped),
    (
      before.file,
      before.passes,
      before.stops,
      before.steps,
      before.stopped,
      before.absent,
      before.issued,
      before.idle_stopped,
    ),
  )
}

spec fn is_place(kernel: Kernel, plan: Plan, place: Place) -> Bool {
  match place {
    :instruction(at) => at <= kernel.code.size
    :op(number) => number < plan.ops.size
  }
}

spec fn position_of(plan: Plan, place: Place) -> Position {
  match place {
    :instruction(at) => at
    :op(number) => plan.position_at(number)
  }
}

// Returns how many instructions a lane may have to run from here, before it can be stopped.
spec fn reach_of(plan: Plan, place: Place) -> Int {
  if place is :op(number) { plan.reach_at(number) } else { 0 }
}

spec fn can_leave(kernel: Kernel, plan: Plan, place: Place?, steps_left: Int) -> Bool {
  steps_left >= 0
    and if place is some(at) {
      is_place(kernel, plan, at) and reach_of(plan, at) <= steps_left
    }
}

// Whether each lane is within the limit, and will still be when it leaves the trace that it's in.
spec fn Warp.has_steps_to_leave(self, kernel: Kernel, plan: Plan, step_limit: Int) -> Bool {
  every lane in 0..lane_count {
    can_leave(kernel, plan, @place_of(lane), step_limit - @steps[lane])
  }
}

// Whether some lane has run an instruction or been stopped, or the active ones have left a trace.
spec fn Warp.has_progressed(self, before: Warp) -> Bool {
  @steps.sum() > before.steps.sum()
    or (@steps == before.steps
      and (@stopped.count_ones() > before.stopped.count_ones()
        or (@stopped == before.stopped
          and @splits == before.splits
          and before.at is :op(_)
          and @at is :instruction(_))))
}

// Whether the active lanes can go on from the pause, with only this many steps left.
spec fn Pause.is_sound(
  self,
  kernel: Kernel,
  plan: Plan,
  active: Mask,
  rejoin: Position,
  steps_left: Int,
) -> Bool {
  match self {
    :arrived(at) => can_leave(kernel, plan, Place.instruction(at), steps_left)
    :out_of_steps(at) => at <= kernel.code.size and at != rejoin and steps_left == 0
    :faulted(lanes, _, next) => (lanes & ~active) == 0 and can_leave(kernel, plan, next, steps_left)
    :disagreed(index, true_lanes, if_true, if_false) => {
      (true_lanes & ~active) == 0
        and kernel.branches.get(index) is some(branch)
        and can_leave(kernel, plan, if_true, steps_left)
        and position_of(plan, if_true) == branch.if_true
        and can_leave(kernel, plan, if_false, steps_left)
        and position_of(plan, if_false) == branch.if_false
    }
    :repeating(number, next) => {
      can_leave(kernel, plan, next, steps_left)
        and reach_of(plan, next) == 0
        and plan.escape_loops.get(number) is some(escape)
        and plan.loop_follows(kernel, escape)
        and escape.head == position_of(plan, next)
        and escape.head != rejoin
    }
  }
}

// Whether the lanes that were active have run at most this many more steps, and are still active or
// else at the loop's exit. No other lane has run or moved.
spec fn Warp.has_looped(self, before: Warp, exit: Place, most_steps: Int) -> Bool {
  @steps.sum() >= before.steps.sum()
    and (@active & ~before.active) == 0
    and every lane in 0..lane_count {
      if has(before.active, lane) {
        @steps[lane] <= before.steps[lane] + most_steps
          and (has(@active, lane) or @place_of(lane) == exit)
      } else {
        @steps[lane] == before.steps[lane] and @place_of(lane) == before.place_of(lane)
      }
    }
}

// Whether each of these lanes is somewhere or was stopped, and each runaway has used all its steps.
spec fn Warp.accounts_for(self, lanes: Mask, kernel: Kernel, step_limit: Int) -> Bool {
  every lane in 0..lane_count {
    (if has(lanes, lane) { @place_of(lane) is not none or @stops[lane] is not none })
      and if @stops[lane] is some(:runaway(at)) {
        @steps[lane] == step_limit and at < kernel.code.size
      }
  }
}

// Whether each lane that was active is somewhere or was stopped, and the others are as they were.
spec fn Warp.has_lost_no_lane(self, before: Warp, kernel: Kernel, step_limit: Int) -> Bool {
  every lane in 0..lane_count {
    if has(before.active, lane) {
      (@place_of(lane) is not none or @stops[lane] is not none)
        and if @stops[lane] is some(:runaway(at)) {
          @steps[lane] == step_limit and at < kernel.code.size
        }
    } else {
      @place_of(lane) == before.place_of(lane)
        and @stops[lane] == before.stops[lane]
        and @steps[lane] == before.steps[lane]
    }
  }
}

// Counts the lanes whose numbers are below `end`.
spec fn count_below(lanes: Mask, end: Int) -> Int {
  if 0 <= end < 32 { (lanes & ((u32(1) << end) - 1)).count_ones() } else { lanes.count_ones() }
}

proof fn count_below_grows(lanes: Mask, lane: Lane) {
  claim count_below(lanes, lane + 1) == count_below(lanes, lane) + Int(has(lanes, lane))
}

proof fn counts_add(a: Mask, b: Mask) {
  require (a & b) == 0
  claim (a | b).count_ones() == a.count_ones() + b.count_ones()
}

proof fn counts_divide(whole: Mask, some_lanes: Mask) {
  require (some_lanes & ~whole) == 0
  claim whole.count_ones() == some_lanes.count_ones() + (whole & ~some_lanes).count_ones()
}

spec fn sides_left(splits: [Split]) -> Int {
  claim result >= 0

  splits.sum(split => if split.parked_at == :instruction(split.rejoin) { 1 } else { 2 })
}

// Returns what the patch has cost so far.
pub spec fn Warp.spent(self) -> Sums {
  Sums {
    issued: @issued,
    active: @steps.sum(),
    stopped: @idle_stopped,
    absent: @absent.count_ones() * @issued,
  }
}

// Whether the ledger has been given just what was spent in between.
pub spec fn has_booked(ledger: Ledger, before: Ledger, spent: Sums, spent_before: Sums) -> Bool {
  (now, earlier) = (ledger.booked, before.booked)
  ledger.is_ready(before.end)
    and ledger.is_same_job(before)
    and now.issued - earlier.issued == spent.issued - spent_before.issued
    and now.active - earlier.active == spent.active - spent_before.active
    and now.stopped - earlier.stopped == spent.stopped - spent_before.stopped
    and now.absent - earlier.absent == spent.absent - spent_before.absent
}

spec fn Warp.has_begun_stretch(self, ledger: Ledger, before: Ledger) -> Bool {
  ledger.is_same_job(before)
    and ledger.booked == before.booked
    and ledger.cost == Cost.new(
      issued: 1,
      active: @active.count_ones(),
      stopped: @stopped.count_ones(),
      absent: @absent.count_ones(),
    )
}
