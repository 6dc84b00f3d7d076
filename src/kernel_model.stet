// What a whole kernel does in one lane that runs alone. None of this is compiled.
part of lane_model

// A lane that has had a bad address stays at that instruction.
pub spec data LoneLane { at: Int, state: LaneState, has_faulted: Bool = false }

// Returns the lane after this many more instructions, or none if it ends before it has run them
// all.
pub spec fn LoneLane.after_steps(self, kernel: Kernel, view: Viewpoint, steps: Int) -> LoneLane? {
  decreases max(steps, 0)

  if steps <= 0 { return self }
  (try @after_steps(kernel, view, steps - 1)).after_step(kernel, view)
}

pub spec fn LoneLane.after_step(self, kernel: Kernel, view: Viewpoint) -> LoneLane? {
  if @has_faulted { return none }
  match try kernel.code.get(@at) {
    :compute(operation) if @state.has_bad_address(operation, view) => LoneLane {
      ..self,
      has_faulted: true,
    }
    :compute(operation) => LoneLane { at: @at + 1, state: @state.after(operation, view) }
    :jump(to) => LoneLane { ..self, at: to }
    :branch(index) => {
      branch = try kernel.branches.get(index)
      LoneLane {
        ..self,
        at: if @state.is_true(branch.condition.number) { branch.if_true } else { branch.if_false },
      }
    }
  }
}

// Returns a lane that has yet to run. It has two more rows than the kernel has registers, as a warp
// does, and no instruction can name those. It needs a stream only if the kernel can draw from one.
pub spec fn new_lane(kernel: Kernel, view: Viewpoint) -> LoneLane {
  state = LaneState {
    registers: range_list(0, kernel.register_count).map(_ => 0.0) + [view.column, view.row],
    memory: range_list(0, kernel.memory_size).map(_ => 0.0),
    color: Color {},
    stream: if kernel.may_draw { view.first_stream() } else { 0 },
  }

  LoneLane { at: 0, state }
}

pub proof fn steps_add_up(lane: LoneLane, kernel: Kernel, view: Viewpoint, first: Int, more: Int) {
  require first >= 0, more >= 0
  claim if lane.after_steps(kernel, view, first) is some(midway) {
    identical(lane.after_steps(kernel, view, first + more), midway.after_steps(kernel, view, more))
  }

  decreases more

  if more > 0 { steps_add_up(lane, kernel, view, first, more - 1) }
}

// Wherever a lane gets to, some path leads from there to the end.
pub proof fn no_lane_is_trapped(kernel: Kernel, view: Viewpoint, steps: Int) {
  claim if new_lane(kernel, view).after_steps(kernel, view, steps) is some(lane) {
    0 <= lane.at <= kernel.code.size
      and kernel.start_leads_to(lane.at)
      and not kernel.must_pass(lane.at, nowhere)
  }

  decreases max(steps, 0)

  if steps <= 0 {
    // The start itself has a path to the end.
    every_step_keeps_a_way_out(kernel, 0, 0)
  } else if new_lane(kernel, view).after_steps(kernel, view, steps - 1) is some(before)
      and before.after_step(kernel, view) is some(after) {
    no_lane_is_trapped(kernel, view, steps - 1)

    // A lane with a bad address stays where it was, and any other follows the code.
    if not after.has_faulted { every_step_keeps_a_way_out(kernel, before.at, after.at) }
  }
}
