// Runs a plan's ops under one mask. Every op writes only the active lanes, even in the plan's own
// rows, so lanes that are parked in the middle of a trace can go on from there later.
part of lane_file

// Why the ops stopped running.
pub type Halt =
  | reached(head: Position)  // It's the rejoin point, or its trace might pass the allowance.
  | faulted(lanes: Mask, at: Position, next: OpNumber)
  | parted(leaving: Mask, exit: Exit, next: OpNumber)
  | repeating(escape_loop: Size, next: OpNumber)

// Whether the lanes can go on from where they halted, with only this many steps left.
pub spec fn Halt.is_sound(
  self,
  kernel: Kernel,
  plan: Plan,
  rejoin: Position,
  steps_left: Int,
) -> Bool {
  match self {
    :reached(head) => head <= kernel.code.size and steps_left >= 0
    :faulted(_, _, next) => next < plan.ops.size and plan.reach_at(next) <= steps_left
    :parted(_, exit, next) => {
      next < plan.ops.size
        and plan.reach_at(next) <= steps_left
        and kernel.branches.get(exit.branch) is some(branch)
        and plan.exit_follows(kernel, exit, branch.at, plan.position_at(next))
    }
    :repeating(number, next) => {
      next < plan.ops.size
        and plan.reach_at(next) == 0
        and steps_left >= 0
        and plan.escape_loops.get(number) is some(escape)
        and plan.loop_follows(kernel, escape)
        and escape.head == plan.position_at(next)
        and escape.head != rejoin
    }
  }
}

// Whether the lanes got to the halt from this position without going past the rejoin point.
pub spec fn Halt.is_before(
  self,
  kernel: Kernel,
  plan: Plan,
  from: Position,
  rejoin: Position,
) -> Bool {
  match self {
    :reached(head) => kernel.stays_before(from, head, rejoin)
    :faulted(_, _, next) | :repeating(_, next) => {
      plan.is_midway(next) and kernel.stays_before(from, plan.position_at(next), rejoin)
    }
    :parted(_, exit, next) => {
      plan.is_midway(next)
        and kernel.branches.get(exit.branch) is some(branch)
        and branch.at != rejoin
        and kernel.stays_before(from, branch.at, rejoin)
    }
  }
}

// Runs from an op until the mask has to change, and returns how many instructions that issued.
pub simd fn LaneFile.run_ops(
  edit self,
  kernel: ProofOnly<Kernel>,
  plan: Plan,
  first: OpNumber,
  active: Mask,
  table: [F64],
  rejoin: Position,
  allowance: Int,
  edit aim: Aim,
  edit branches: [BranchTally],
) -> (Size, Halt) {
  require @registers.size == plan.row_count
  proved require plan.follows(kernel), first < plan.ops.size, plan.reach_at(first) <= allowance
  proved require plan.is_head(rejoin), plan.is_midway(first) or plan.position_at(first) != rejoin
  claim terminates
  claim result.1.is_before(kernel, plan, plan.position_at(first), rejoin)
  claim result.1.is_sound(kernel, plan, rejoin, allowance - result.0)
  claim result.0 > 0 or (plan.reach_at(first) == 0 and result.1 is :reached(_))
  claim @differs_only_in(active, old self)
  claim if result.1 is :faulted(lanes, _, _) | :parted(lanes, _, _) { (lanes & ~active) == 0 }
  claim idle_of(branches) == idle_of(old branches)

  // If this were `inline` in the warp, it would get no version for AVX-512, and be much slower.
  simd512.enable()
  var run = Run { next: first, active }
  aim.forget()
  prove every addresses: Row { aim.describes(addresses, active) }
  loop {
    invariant @differs_only_in(active, old self) and idle_of(branches) == idle_of(old branches)
    invariant run.next < plan.ops.size and 0 <= run.issued <= allowance - plan.reach_at(run.next)
    invariant plan.reach_at(run.next) == 0 or plan.position_at(run.next) != rejoin
    invariant kernel.stays_before(plan.position_at(first), plan.position_at(run.next), rejoin)
    invariant if plan.landmarks[run.next].aimed is some(slot) { @is_aimed(aim, slot, active) }
    invariant run.issued > 0 or plan.reach_at(first) == 0 or plan.reach_at(run.next) > 0

    // Each op counts a step, or enters a trace that has some to count, or leads to the next op.
    decreases (allowance - run.issued, Int(plan.reach_at(run.next) == 0), plan.ops.size - run.next)

    prove plan.op_follows(kernel, run.next)
    op = plan.ops[run.next]
    proof the_next_ops_stay_before(kernel, plan, run.next, rejoin)
    run.next += 1
    match op.action {
      :aim => aim.regroup(@registers[op.a], active, @memory.size)
      :load(access) => {
        run.issued += access.steps
        faulted = @load_aimed(op, access.offset, aim, active)
        if faulted != 0 {
          return (run.issued, :faulted(faulted, access.at, OpNumber(run.next)))
        }
      }
      :store(access) => {
        run.issued += access.steps
        faulted = @store_aimed(op, access.offset, aim, active)
        if faulted != 0 {
          return (run.issued, :faulted(faulted, access.at, OpNumber(run.next)))
        }
      }
      :look_up(access) => {
        run.issued += access.steps
        faulted = @look_up(op.to, op.a, active, table)
        if faulted != 0 {
          return (run.issued, :faulted(faulted, access.at, OpNumber(run.next)))
        }
      }
      :and_less | :and_norm_less => run.eligible = @passing_lanes(op)
      :branch(exit)
          | :branch_less(exit)
          | :branch_at_most(exit)
          | :branch_equal(exit)
          | :branch_norm_less(exit)
          | :branch_norm_at_most(exit)
          | :branch_norm_more(exit)
          | :branch_norm_at_least(exit) => {
        if not run.branch(exit, @passing_lanes(op), edit branches) { return run.parted(exit) }
      }
      :repeat(steps, number) => {
        run.issued += steps

        // If other lanes are to be met at the top of the loop, these mustn't go around again.
        if plan.escape_loops[number].head != rejoin {
          return (run.issued, :repeating(number, OpNumber(run.next)))
        }
      }
      :jump(link) => {
        run.issued += link.steps
        entry = link.entry else return (run.issued, :reached(link.to))
        if link.to == rejoin or entry.reach > allowance - run.issued {
          return (run.issued, :reached(link.to))
        }

        prove plan.entry_follows(link.to)
        run.next = entry.op
      }
      else => @calculate(op, active)
    }
  }
}

// How far the ops have got under one mask.
type Run {
  next: Size,
  active: Mask,
  issued: Int = 0,
  leaving: Mask = 0,
  eligible: Mask = all_lanes,
}

// Returns whether the lanes agree. If they do, they go on or take the exit together.
inline fn Run.branch(
  edit self,
  exit: Exit,
  true_lanes: Mask,
  edit branches: [BranchTally],
) -> Bool {
  @issued += exit.steps
  branches[exit.branch].issued += 1
  @leaving = @active & ((true_lanes & @eligible) ^ exit.flip)
  @eligible = all_lanes
  if @leaving == 0 { return true }
  if @leaving == @active { @next = exit.ops }
  @leaving == @active
}

inline fn Run.parted(self, exit: Exit) -> (Size, Halt) {
  (@issued, :parted(@leaving, exit, OpNumber(@next)))
}

inline fn LaneFile.calculate(edit self, op: Op, active: Mask) {
  claim @differs_only_in(active, old self)
  claim every lane in 0..lane_count {
    if has(active, lane) {
      identical(@state_of(lane), (old self).state_of(lane).after_calculation(op))
    }
  } by {
    cases op.action
  }

  claim @keeps_rows(old self, op)

  match op.action {
    :same => @unary(op, :same, active)
    :negate => @unary(op, :negate, active)
    :abs => @unary(op, :abs, active)
    :floor => @unary(op, :floor, active)
    :sqrt => @unary(op, :sqrt, active)
    :log2 => @unary(op, :log2, active)
    :sin => @unary(op, :sin, active)
    :cos => @unary(op, :cos, active)
    :add => @binary(op, :add, active)
    :subtract => @binary(op, :subtract, active)
    :multiply => @binary(op, :multiply, active)
    :divide => @binary(op, :divide, active)
    :min => @binary(op, :min, active)
    :max => @binary(op, :max, active)
    :less => @binary(op, :less, active)
    :at_most => @binary(op, :at_most, active)
    :equal => @binary(op, :equal, active)
    :select => @compute(op, active, (a, b, c, _) => if a != 0.0 { b } else { c })
    :select_less => @compute(op, active, (a, b, c, d) => if a < b { c } else { d })
    :product_plus => @compute(op, active, (a, b, c, _) => a * b + c)
    :product_minus => @compute(op, active, (a, b, c, _) => a * b - c)
    :minus_product => @compute(op, active, (a, b, c, _) => c - a * b)
    :sum_plus => @compute(op, active, (a, b, c, _) => a + b + c)
    :difference_plus => @compute(op, active, (a, b, c, _) => a - b + c)
    :sum_times => @compute(op, active, (a, b, c, _) => (a + b) * c)
    :difference_times => @compute(op, active, (a, b, c, _) => (a - b) * c)
    :distance => @compute(op, active, (a, b, _, _) => (a - b).abs())
    :norm => @compute(op, active, (a, b, _, _) => a * a + b * b)
    :square(square) => @square(op, square, active)
    :paint => @paint(op.a, op.b, op.c, active)
    else => {}
  }
}

// Returns the lanes in which the op's condition is true, whether or not they're active.
inline fn LaneFile.passing_lanes(self, op: Op) -> Mask {
  require op.is_within(@registers.size)
  claim every lane in 0..lane_count { has(result, lane) == @state_of(lane).passes(op) }

  match op.action {
    :branch(_) => @true_lanes(op.a)
    :branch_less(_) | :and_less => @test(op, (a, b, _) => a < b)
    :branch_at_most(_) => @test(op, (a, b, _) => a <= b)
    :branch_equal(_) => @test(op, (a, b, _) => a == b)
    :branch_norm_less(_) | :and_norm_less => @test(op, (a, b, c) => a * a + b * b < c)
    :branch_norm_at_most(_) => @test(op, (a, b, c) => a * a + b * b <= c)
    :branch_norm_more(_) => @test(op, (a, b, c) => a * a + b * b > c)
    :branch_norm_at_least(_) => @test(op, (a, b, c) => a * a + b * b >= c)
    else => 0
  }
}

inline fn LaneFile.unary(edit self, op: Op, unary: Unary, active: Mask) {
  @write(op.to, unary_row(unary, @registers[op.a]), active)
}

inline fn LaneFile.binary(edit self, op: Op, binary: Binary, active: Mask) {
  @write(op.to, binary_row(binary, @registers[op.a], @registers[op.b]), active)
}

// The compiler doesn't load a row that the formula ignores.
inline fn LaneFile.compute(
  edit self,
  op: Op,
  active: Mask,
  formula: fn(F64, F64, F64, F64) -> F64,
) {
  (a, b, c, d) = (@registers[op.a], @registers[op.b], @registers[op.c], @registers[op.d])
  values = row_by(lane => formula(a[lane], b[lane], c[lane], d[lane]))
  @write(op.to, values, active)
}

inline fn LaneFile.square(edit self, op: Op, square: Square, active: Mask) {
  proved require op.action == :square(square)
  claim @differs_only_in(active, old self)
  claim every lane in 0..lane_count {
    if has(active, lane) {
      identical(@state_of(lane), (old self).state_of(lane).after_calculation(op))
    }
  }

  claim @keeps_rows(old self, op)

  (x, y) = (copy @registers[op.a], copy @registers[op.b])
  var cross = match square.doubling {
    :x => row_by(lane => (x[lane] + x[lane]) * y[lane])
    :y => row_by(lane => x[lane] * (y[lane] + y[lane]))
    :product => row_by(lane => x[lane] * y[lane] * 2.0)
  }

  if square.is_folded { cross = unary_row(:abs, cross) }
  if square.subtracts_d {
    cross = binary_row(:subtract, cross, @registers[op.d])
  } else {
    cross = binary_row(:add, cross, @registers[op.d])
  }

  real = row_by(lane => x[lane] * x[lane] - y[lane] * y[lane] + @registers[op.c][lane])
  @write(op.a, real, active)
  @write(op.b, cross, active)
}

inline fn LaneFile.test(self, op: Op, holds: fn(F64, F64, F64) -> Bool) -> Mask {
  lanes_where(lane => holds(@registers[op.a][lane], @registers[op.b][lane], @registers[op.c][lane]))
}
