// What a plan's op does in one lane that runs alone. None of this is compiled.
part of lane_model

pub spec type Whereabouts = op(Int) | head(Int) | bad_address(at: Int)

pub spec data PlannedLane {
  at: Whereabouts,
  state: LaneState,
  steps: Int = 0,
  is_eligible: Bool = true,  // If it isn't, the next branch's condition is false.
}

pub spec data OpCount { value: Int }

pub spec fn PlannedLane.after_ops(self, plan: Plan, table: [F64], count: Int) -> PlannedLane {
  decreases max(count, 0)

  if count <= 0 { self } else { @after_ops(plan, table, count - 1).moved_on(plan, table) }
}

// Returns the lane after it has run one op, or has entered a trace.
pub spec fn PlannedLane.moved_on(self, plan: Plan, table: [F64]) -> PlannedLane {
  match @at {
    :op(number) if plan.ops.get(number) is some(op) => @after_op(op, number, table)
    :head(head) if plan.entries.get(head) is some(some(entry)) => PlannedLane {
      ..self,
      at: :op(entry.op),
    }
    else => self
  }
}

pub spec fn PlannedLane.after_op(self, op: Op, number: Int, table: [F64]) -> PlannedLane {
  next = PlannedLane { ..self, at: :op(number + 1), steps: @steps + op.action.steps() }
  if op.action.exit() is some(exit) {
    leaves = (@is_eligible and @state.passes(op)) == (exit.flip == 0)
    return PlannedLane {
      ..next,
      at: if leaves { :op(exit.ops) } else { next.at },
      is_eligible: true,
    }
  }

  address = @state.register(op.a)
  match op.action {
    :and_less | :and_norm_less => PlannedLane { ..next, is_eligible: @state.passes(op) }
    :jump(link) => PlannedLane { ..next, at: :head(link.to) }
    :load(access) => {
      moved = address + F64(access.offset)
      next.accessed(
        @state.loaded(op.to, @state.memory, moved),
        moved,
        @state.memory.size,
        access.at,
      )
    }
    :store(access) => {
      moved = address + F64(access.offset)
      next.accessed(
        @state.stored(moved, @state.register(op.b)),
        moved,
        @state.memory.size,
        access.at,
      )
    }
    :look_up(access) =>
      next.accessed(@state.loaded(op.to, table, address), address, table.size, access.at)
    else => PlannedLane { ..next, state: @state.after_calculation(op) }
  }
}

spec fn PlannedLane.accessed(
  self,
  state: LaneState,
  address: F64,
  cell_count: Int,
  at: Int,
) -> PlannedLane {
  PlannedLane {
    ..self,
    state,
    at: if cell_named(address, cell_count) is none { :bad_address(at) } else { @at },
  }
}

// Returns the lane's state after an op that computes, draws or paints. Others leave it as it was.
pub spec fn LaneState.after_calculation(self, op: Op) -> LaneState {
  (a, b, c, d) = (@register(op.a), @register(op.b), @register(op.c), @register(op.d))
  match op.action {
    :random => @drawn(op.to)
    :paint => @painted(op.a, op.b, op.c)
    :square(square) => {
      @with_register(op.a, a * a - b * b + c).with_register(op.b, imaginary_part(square, a, b, d))
    }
    else => if value_of(op.action, a, b, c, d) is some(value) {
      @with_register(op.to, value)
    } else {
      self
    }
  }
}

// Returns what an op writes, if it writes one row and can't fail.
pub spec fn value_of(action: Action, a: F64, b: F64, c: F64, d: F64) -> F64? {
  match action {
    :same => unary_value(:same, a)
    :negate => unary_value(:negate, a)
    :abs => unary_value(:abs, a)
    :floor => unary_value(:floor, a)
    :sqrt => unary_value(:sqrt, a)
    :log2 => unary_value(:log2, a)
    :sin => unary_value(:sin, a)
    :cos => unary_value(:cos, a)
    :add => binary_value(:add, a, b)
    :subtract => binary_value(:subtract, a, b)
    :multiply => binary_value(:multiply, a, b)
    :divide => binary_value(:divide, a, b)
    :min => binary_value(:min, a, b)
    :max => binary_value(:max, a, b)
    :less => binary_value(:less, a, b)
    :at_most => binary_value(:at_most, a, b)
    :equal => binary_value(:equal, a, b)
    :select => if a == 0.0 { c } else { b }
    :select_less => if a < b { c } else { d }
    :product_plus => a * b + c
    :product_minus => a * b - c
    :minus_product => c - a * b
    :sum_plus => a + b + c
    :difference_plus => a - b + c
    :sum_times => (a + b) * c
    :difference_times => (a - b) * c
    :distance => (a - b).abs()
    :norm => a * a + b * b
    else => none
  }
}

pub spec fn imaginary_part(square: Square, x: F64, y: F64, d: F64) -> F64 {
  signed = match square.doubling {
    :x => (x + x) * y
    :y => x * (y + y)
    :product => x * y * 2.0
  }

  cross = if square.is_folded { signed.abs() } else { signed }
  if square.subtracts_d { cross - d } else { cross + d }
}

// Whether the condition that an op tests is true in the lane.
pub spec fn LaneState.passes(self, op: Op) -> Bool {
  (a, b, c) = (@register(op.a), @register(op.b), @register(op.c))
  match op.action {
    :branch(_) => @is_true(op.a)
    :branch_less(_) | :and_less => a < b
    :branch_at_most(_) => a <= b
    :branch_equal(_) => a == b
    :branch_norm_less(_) | :and_norm_less => a * a + b * b < c
    :branch_norm_at_most(_) => a * a + b * b <= c
    :branch_norm_more(_) => c < a * a + b * b
    :branch_norm_at_least(_) => c <= a * a + b * b
    else => false
  }
}
