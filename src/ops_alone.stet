// What it means for lanes to run a plan's ops as they would alone. None of this is compiled.
part of lane_file

// What a run of ops starts from.
spec data Start { plan: Plan, table: [F64], first: OpNumber, active: Mask, file: LaneFile }

// Returns a lane as it would be after this many ops, if it ran alone.
spec fn Start.alone(self, lane: Lane, count: Int) -> PlannedLane {
  PlannedLane { at: :op(@first), state: @file.state_of(lane) }.after_ops(@plan, @table, count)
}

// Whether some number of ops would bring each active lane to the halt, with these registers and
// steps.
spec fn Start.leads_to(self, halt: Halt, issued: Int, file: LaneFile) -> Bool {
  opaque

  any count: OpCount {
    every lane in 0..lane_count {
      if has(@active, lane) { halt.matches(@alone(lane, count.value), lane, issued, file) }
    }
  }
}

spec fn Halt.matches(self, alone: PlannedLane, lane: Lane, issued: Int, file: LaneFile) -> Bool {
  at: Whereabouts = match self {
    :reached(head) => :head(head)
    :faulted(lanes, at, next) => if has(lanes, lane) { :bad_address(at) } else { :op(next) }
    :parted(leaving, exit, next) => :op(if has(leaving, lane) { exit.ops } else { next })
    :repeating(_, next) => :op(next)
  }

  alone.at == at and alone.steps == issued and identical(alone.state, file.state_of(lane))
}

// The same, for lanes that are still running.
spec fn Start.has_led_to(self, run: Run, file: LaneFile) -> Bool {
  opaque

  run.active == @active and any count: OpCount {
    count.value >= 0 and every lane in 0..lane_count {
      if has(@active, lane) {
        identical(@alone(lane, count.value), run.as_lone(lane, file))
      }
    }
  }
}

spec fn Run.as_lone(self, lane: Lane, file: LaneFile) -> PlannedLane {
  PlannedLane {
    at: :op(@next),
    state: file.state_of(lane),
    steps: @issued,
    is_eligible: has(@eligible, lane),
  }
}

// Whether the op has done to each active lane what it would alone.
spec fn Run.has_run(
  self,
  op: Op,
  table: [F64],
  halt: Halt?,
  file: LaneFile,
  earlier: Run,
  earlier_file: LaneFile,
) -> Bool {
  @active == earlier.active and every lane in 0..lane_count {
    after = earlier.as_lone(lane, earlier_file).after_op(op, earlier.next, table)
    if has(@active, lane) {
      match (halt, op.action) {
        (some(found), _) => found.matches(after, lane, @issued, file)
        (none, :jump(link)) => {
          link.entry is some(entry)
            and identical(PlannedLane { ..after, at: :op(entry.op) }, @as_lone(lane, file))
        }
        else => identical(after, @as_lone(lane, file))
      }
    }
  }
}

proof fn no_ops_lead_to_the_start(start: Start, run: Run) {
  require run.next == start.first,
    run.active == start.active,
    run.issued == 0,
    run.eligible == all_lanes
  claim start.has_led_to(run, start.file)

  spec count = OpCount { value: 0 }
  prove every lane in 0..lane_count {
    identical(start.alone(lane, count.value), run.as_lone(lane, start.file))
  }
}

proof fn one_more_op(
  start: Start,
  earlier: Run,
  earlier_file: LaneFile,
  run: Run,
  file: LaneFile,
  halt: Halt?,
) {
  require earlier.next < start.plan.ops.size, start.has_led_to(earlier, earlier_file)

  spec op = start.plan.ops[earlier.next]

  require if op.action is :jump(link) { start.plan.entries.get(link.to) == some(link.entry) }
  require run.has_run(op, start.table, halt, file, earlier, earlier_file)

  claim if halt is some(found) {
    start.leads_to(found, run.issued, file)
  } else {
    start.has_led_to(run, file)
  }

  prove every count: OpCount {
    if count.value >= 0 and every lane in 0..lane_count {
      if has(start.active, lane) {
        identical(start.alone(lane, count.value), earlier.as_lone(lane, earlier_file))
      }
    } {
      if halt is some(found) {
        start.leads_to(found, run.issued, file)
      } else {
        start.has_led_to(run, file)
      }
    }
  } by {
    spec next = OpCount { value: count.value + 1 }
    spec entered = OpCount { value: count.value + 2 }
    prove every lane in 0..lane_count {
      after = earlier.as_lone(lane, earlier_file).after_op(op, earlier.next, start.table)
      if has(start.active, lane) {
        identical(start.alone(lane, next.value), after)
          and identical(start.alone(lane, entered.value), after.moved_on(start.plan, start.table))
      }
    }

    if halt is some(found) {
      prove every lane in 0..lane_count {
        if has(start.active, lane) {
          found.matches(start.alone(lane, next.value), lane, run.issued, file)
        }
      }
    } else if op.action is :jump(_) {
      prove every lane in 0..lane_count {
        if has(start.active, lane) {
          identical(start.alone(lane, entered.value), run.as_lone(lane, file))
        }
      }
    } else {
      prove every lane in 0..lane_count {
        if has(start.active, lane) {
          identical(start.alone(lane, next.value), run.as_lone(lane, file))
        }
      }
    }
  }
}
