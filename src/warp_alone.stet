// What it means for a warp's lanes to run as they would alone. None of this is compiled.
part of warp

// Whether a lane that ran alone for as many steps would have the same outcome, registers and
// memory.
pub spec fn Warp.has_ended_as_alone(
  self,
  lane: Lane,
  kernel: Kernel,
  view: Viewpoint,
  step_limit: Int,
) -> Bool {
  new_lane(kernel, view).after_steps(kernel, view, @steps[lane]) is some(alone)
    and identical(alone.state, @file.state_of(lane))
    and @steps[lane] <= step_limit
    and match @outcome(lane) {
      :finished(color) =>
        not alone.has_faulted and alone.at == kernel.code.size and color == alone.state.color
      :runaway(at) =>
        not alone.has_faulted and alone.at == at < kernel.code.size and @steps[lane] == step_limit
      :bad_address(at) => alone.has_faulted and alone.at == at
    }
}

// Returns a lane of the warp in the model's terms, unless it's in the middle of a trace.
spec fn Warp.as_lone(self, lane: Lane) -> LoneLane? {
  state = @file.state_of(lane)
  match (@stops[lane], @place_of(lane)) {
    (some(:bad_address(at)), _) => LoneLane { at, state, has_faulted: true }
    (some(:runaway(at)), _) | (none, some(:instruction(at))) => LoneLane { at, state }
    else => none
  }
}

// Whether each of these lanes is where its steps so far would have taken it alone.
spec fn Warp.is_as_alone(self, lanes: Mask, kernel: Kernel, around: Surroundings) -> Bool {
  every lane in 0..lane_count {
    view = around.seen_by(lane)
    if has(lanes, lane) {
      @as_lone(lane) is some(now)
        and identical(new_lane(kernel, view).after_steps(kernel, view, @steps[lane]), now)
    }
  }
}

// Whether each active lane has gone on as it would have alone, and the others are as they were.
spec fn Warp.has_run_as_alone(self, before: Warp, kernel: Kernel, around: Surroundings) -> Bool {
  every lane in 0..lane_count {
    steps = @steps[lane] - before.steps[lane]
    steps >= 0
      and if before.as_lone(lane) is some(earlier) {
        @as_lone(lane) is some(now)
          and identical(earlier.after_steps(kernel, around.seen_by(lane), steps), now)
      }
  }
}

// Returns an active lane that has this state at the pause, in the model's terms.
spec fn Pause.as_lone(self, lane: Lane, state: LaneState) -> LoneLane? {
  place: Place = match self {
    :faulted(lanes, at, _) if has(lanes, lane) => return LoneLane { at, state, has_faulted: true }
    :arrived(at) | :out_of_steps(at) => :instruction(at)
    :faulted(_, _, next) => next
    :disagreed(_, true_lanes, if_true, if_false) => if has(true_lanes, lane) {
      if_true
    } else {
      if_false
    }
    :repeating(_, _) => return none
  }

  if place is :instruction(at) { LoneLane { at, state } } else { none }
}

// Whether each active lane would have gone from the one position to the pause, in this many steps.
spec fn Pause.is_as_alone(
  self,
  kernel: Kernel,
  around: Surroundings,
  active: Mask,
  from: Position,
  before: LaneFile,
  now: LaneFile,
  steps: Int,
) -> Bool {
  self is not :repeating(_, _) and every lane in 0..lane_count {
    start = LoneLane { at: from, state: before.state_of(lane) }
    if has(active, lane) {
      @as_lone(lane, now.state_of(lane)) is some(alone)
        and identical(start.after_steps(kernel, around.seen_by(lane), steps), alone)
    }
  }
}

proof fn runs_add_up(before: Warp, now: Warp, lanes: Mask, kernel: Kernel, around: Surroundings) {
  require before.is_as_alone(lanes, kernel, around), now.has_run_as_alone(before, kernel, around)
  claim now.is_as_alone(lanes, kernel, around)

  prove every lane in 0..lane_count {
    view = around.seen_by(lane)
    if has(lanes, lane) {
      now.as_lone(lane) is some(alone)
        and identical(new_lane(kernel, view).after_steps(kernel, view, now.steps[lane]), alone)
    }
  } by {
    steps_add_up(
      new_lane(kernel, around.seen_by(lane)),
      kernel,
      around.seen_by(lane),
      before.steps[lane],
      now.steps[lane] - before.steps[lane],
    )
  }
}

proof fn a_stretch_is_as_alone(
  before: Warp,
  now: Warp,
  kernel: Kernel,
  around: Surroundings,
  pause: Pause,
  from: Position,
  issued: Size,
  step_limit: Size,
) {
  require before.at == :instruction(from), now.has_lost_no_lane(before, kernel, step_limit)
  require now.file.differs_only_in(before.active, before.file)
  require pause.is_as_alone(kernel, around, before.active, from, before.file, now.file, issued)
  require every lane in 0..lane_count {
    if has(before.active, lane) {
      now.steps[lane] == before.steps[lane] + issued
        and identical(now.as_lone(lane), pause.as_lone(lane, now.file.state_of(lane)))
    }
  }

  claim now.has_run_as_alone(before, kernel, around)

  masked_lanes_keep_their_state(now.file, before.file, before.active)
  prove every lane in 0..lane_count {
    if has(before.active, lane) {
      not has(before.stopped, lane) and identical(before.as_lone(lane), LoneLane {
        at: from,
        state: before.file.state_of(lane),
      })
    } else {
      identical(now.as_lone(lane), before.as_lone(lane))
    }
  }
}
