// Runs a plan's ops under one mask. Every op writes only the active lanes, even in the plan's own
// rows, so lanes that are parked in the middle of a trace can go on from there later.
part of lane_file

// Why the ops stopped running.
pub type Halt =
  | reached(head: Position)  // It's the rejoin point, or its trace might pass the allowance.
  | faulted(lanes: Mask, at: Position, next: OpNumber)
  | parted(leaving: Mask, exit: Exit, next: OpNumber)
  | repeating(escape_loop: Size, next: OpNumber)

// Whether the lanes can go on from where they halted, with only this many steps left.
pub spec fn Halt.is_sound(
  self,
  kernel: Kernel,
  plan: Plan,
  rejoin: Position,
  steps_left: Int,
) -> Bool {
  match self {
    :reached(head) => head <= kernel.code.size and steps_left >= 0
    :faulted(_, _, next) => next < plan.ops.size and plan.reach_at(next) <= steps_left
    :parted(_, exit, next) => {
      next < plan.ops.size
        and plan.reach_at(next) <= steps_left
        and kernel.branches.get(exit.branch) is some(branch)
        and plan.exit_follows(kernel, exit, branch.at, plan.position_at(next))
    }
    :repeating(number, next) => {
      next < plan.ops.size
        and plan.reach_at(next) == 0
        and steps_left >= 0
        and plan.escape_loops.get(number) is some(escape)
        and plan.loop_follows(kernel, escape)
        and escape.head == plan.position_at(next)
        and escape.head != rejoin
    }
  }
}

// Whether the lanes got to the halt from this position without going past the rejoin point.
pub spec fn Halt.is_before(
  self,
  kernel: Kernel,
  plan: Plan,
  from: Position,
  rejoin: Position,
) -> Bool {
  match self {
    :reached(head) => kernel.stays_before(from, head, rejoin)
    :faulted(_, _, next) | :repeating(_, next) => {
      plan.is_midway(next) and kernel.stays_before(from, plan.position_at(next), rejoin)
    }
    :parted(_, exit, next) => {
      plan.is_midway(next)
        and kernel.branches.get(exit.branch) is some(branch)
        and branch.at != rejoin
        and kernel.stays_before(from, branch.at, rejoin)
    }
  }
}

// Runs from an op until the mask has to change, and returns how many instructions that issued.
pub simd fn LaneFile.run_ops(
  edit self,
  kernel: ProofOnly<Kernel>,
  plan: Plan,
  first: OpNumber,
  active: Mask,
  table: [F64],
  rejoin: Position,
  allowance: Int,
  edit aim: Aim,
  edit branches: [BranchTally],
  edit ledger: Ledger,
) -> (Size, Halt) {
  require @registers.size == plan.row_count
  proved require plan.follows(kernel), first < plan.ops.size, plan.reach_at(first) <= allowance
  proved require plan.is_head(rejoin), plan.is_midway(first) or plan.position_at(first) != rejoin
  proved require branches.size == kernel.branches.size, allowance <= Size.largest()
  proved require ledger.is_following(kernel.code.size), ledger.is_at(plan.position_at(first), 0)
  claim ledger.has_run(result.0) and ledger.is_same_stretch(old ledger)
  claim never panics except [too_many_steps]
  claim terminates
  claim result.1.is_before(kernel, plan, plan.position_at(first), rejoin)
  claim result.1.is_sound(kernel, plan, rejoin, allowance - result.0)
  claim result.0 > 0 or (plan.reach_at(first) == 0 and result.1 is :reached(_))
  claim @differs_only_in(active, old self)
  claim if result.1 is :faulted(lanes, _, _) | :parted(lanes, _, _) { (lanes & ~active) == 0 }
  claim idle_of(branches) == idle_of(old branches)

  // Each active lane gets what it would if it ran the plan's ops alone.
  spec start = Start { plan, table, first, active, file: old self }
  claim start.leads_to(result.1, result.0, self)

  // If this were `inline` in the warp, it would get no version for AVX-512, and be much slower.
  simd512.enable()
  var run = Run { next: first, active }
  aim.forget()
  proof no_ops_lead_to_the_start(start, run)
  loop {
    // The lanes are as they would be alone, and the next op doesn't count the rejoin point's step.
    invariant start.has_led_to(run, self) and run.active == active
    invariant plan.reach_at(run.next) == 0 or plan.position_at(run.next) != rejoin
    invariant run.next < plan.ops.size and 0 <= run.issued <= allowance - plan.reach_at(run.next)
    invariant kernel.stays_before(plan.position_at(first), plan.position_at(run.next), rejoin)
    invariant if plan.landmarks[run.next].aimed is some(slot) { @is_aimed(aim, slot, active) }
    invariant run.issued > 0 or plan.reach_at(first) == 0 or plan.reach_at(run.next) > 0

    // The ledger knows where the lanes are, unless they're about to jump.
    invariant ledger.is_same_stretch(old ledger)
      and ledger.can_go_to(plan.position_at(run.next), run.issued)
    invariant plan.reach_at(run.next) == 0 or ledger.is_at(plan.position_at(run.next), run.issued)

    // Each op counts a step, or enters a trace that has some to count, or leads to the next op.
    decreases (allowance - run.issued, Int(plan.reach_at(run.next) == 0), plan.ops.size - run.next)

    prove plan.op_follows(kernel, run.next)
    prove if plan.ops[run.next].action is :jump(link) and link.entry is not none {
      plan.entry_follows(link.to)
    }

    proof the_next_ops_stay_before(kernel, plan, run.next, rejoin)
    spec (earlier, earlier_file) = (run, self)
    halt = @run_op(plan, table, rejoin, allowance, edit run, edit aim, edit branches, edit ledger)
    proof one_more_op(start, earlier, earlier_file, run, self, halt)
    if halt is some(found) { return (run.issued, found) }
  }
}

// Runs the next op, and returns why the lanes can't go on together, if they can't.
inline fn LaneFile.run_op(
  edit self,
  plan: Plan,
  table: [F64],
  rejoin: Position,
  allowance: Int,
  edit run: Run,
  edit aim: Aim,
  edit branches: [BranchTally],
  edit ledger: Ledger,
) -> Halt? {
  require @registers.size == plan.row_count
  proved require run.next < plan.ops.size, plan.landmarks.size == plan.ops.size
  spec number = old run.next
  spec this_op = plan.ops[number]
  spec aimed = plan.landmarks[number].aimed
  proved require if aimed is some(slot) { @is_aimed(aim, slot, run.active) }
  proved require if this_op.action is :load(_) | :store(_) { aimed == this_op.a }
  proved require if this_op.action.exit() is some(exit) { exit.flip == 0 or exit.flip == all_lanes }
  proved require 0 <= run.issued <= allowance <= Size.largest()
  proved require if this_op.action.exit() is some(exit) { exit.branch < branches.size }
  proved require if this_op.action is :repeat(_, escape) { escape < plan.escape_loops.size }
  proved require if this_op.action is :jump(link) {
    ledger.is_following(plan.entries.size - 1)
      and link.to < plan.entries.size
      and ledger.can_go_to(link.to, run.issued + link.steps)
  }

  claim if this_op.action is :jump(link) {
    ledger.is_at(link.to, run.issued) and ledger.is_same_stretch(old ledger)
  } else {
    identical(ledger, old ledger)
  }

  claim never panics except [too_many_steps]
  claim run.has_run(this_op, table, result, self, old run, old self)
  claim @differs_only_in(run.active, old self) and idle_of(branches) == idle_of(old branches)
  claim if this_op.aim_after(aimed) is some(slot) { @is_aimed(aim, slot, run.active) }
  claim run.active == old run.active and run.issued == old run.issued + this_op.action.steps()
  claim run.has_gone_on(plan, number, result, rejoin, allowance)

  (op, active) = (plan.ops[run.next], run.active)
  run.next += 1
  match op.action {
    :aim => aim.regroup(@registers[op.a], active, @memory.size)
    :load(access) => return run.accessed(access, @load_aimed(op, access.offset, aim, active))
    :store(access) => return run.accessed(access, @store_aimed(op, access.offset, aim, active))
    :look_up(access) => return run.accessed(access, @look_up(op.to, op.a, active, table))
    :and_less | :and_norm_less => run.eligible = @passing_lanes(op)
    :branch(exit)
        | :branch_less(exit)
        | :branch_at_most(exit)
        | :branch_equal(exit)
        | :branch_norm_less(exit)
        | :branch_norm_at_most(exit)
        | :branch_norm_more(exit)
        | :branch_norm_at_least(exit) => {
      if run.branch(exit, @passing_lanes(op), edit branches) is some(halt) { return halt }
      if not @entered_legs.is_full() and plan.landmarks.get(run.next) is some(landmark) {
        @note_entry(plan, landmark.at)
      }
    }
    :repeat(steps, escape) => {
      run.issued += steps

      // If other lanes are to be met at the top of the loop, these mustn't go around again.
      if plan.escape_loops[escape].head != rejoin { return :repeating(escape, OpNumber(run.next)) }
    }
    :jump(link) => {
      run.issued += link.steps
      ledger.note_jump(run.issued, link.to)
      entry = link.entry else return :reached(link.to)
      if link.to == rejoin or entry.reach > allowance - run.issued { return :reached(link.to) }
      @note_entry(plan, link.to)
      run.next = entry.op
    }
    else => @calculate(op, active)
  }

  none
}

// How far the ops have got under one mask.
type Run { next: Size, active: Mask, issued: Int = 0, eligible: Mask = all_lanes }

// Whether the lanes have gone to where this op can send them.
spec fn Run.has_gone_on(
  self,
  plan: Plan,
  number: Int,
  halt: Halt?,
  rejoin: Position,
  allowance: Int,
) -> Bool {
  plan.ops.get(number) is some(op) and match halt {
    some(:reached(head)) => op.action is :jump(link) and head == link.to
    some(:faulted(lanes, _, next)) => {
      op.action is :load(_) | :store(_) | :look_up(_)
        and next == number + 1
        and (lanes & ~@active) == 0
    }
    some(:parted(lanes, exit, next)) =>
      op.action.exit() == exit and next == number + 1 and (lanes & ~@active) == 0
    some(:repeating(escape, next)) => {
      op.action is :repeat(_, which)
        and which == escape
        and next == number + 1
        and plan.escape_loops.get(escape)?.head != rejoin
    }
    none => if op.action is :jump(link) {
      link.entry is some(entry)
        and @next == entry.op
        and link.to != rejoin
        and entry.reach <= allowance - @issued
    } else {
      @next == number + 1 or (op.action.exit() is some(exit) and @next == exit.ops)
    }
  }
}

inline fn Run.accessed(edit self, access: Access, faulted: Mask) -> Halt? {
  @issued += access.steps
  if faulted == 0 { none } else { :faulted(faulted, access.at, OpNumber(@next)) }
}

// If the lanes agree, they go on or take the exit together.
inline fn Run.branch(
  edit self,
  exit: Exit,
  true_lanes: Mask,
  edit branches: [BranchTally],
) -> Halt? {
  proved require exit.flip == 0 or exit.flip == all_lanes
  claim identical(self, Run {
    ..old self,
    next: @next,
    issued: old @issued + exit.steps,
    eligible: all_lanes,
  })

  claim idle_of(branches) == idle_of(old branches)
  claim result is none
    or (result is some(:parted(lanes, taken, next))
      and taken == exit
      and next == old @next
      and (lanes & ~@active) == 0)
  claim @next == old @next or @next == exit.ops
  claim every lane in 0..lane_count {
    leaves = (has(true_lanes, lane) and has(old @eligible, lane)) == (exit.flip == 0)
    if has(@active, lane) {
      if result is some(:parted(lanes, _, _)) {
        has(lanes, lane) == leaves
      } else {
        @next == if leaves { exit.ops } else { old @next }
      }
    }
  }

  @issued += exit.steps
  branches[exit.branch].issued = as_count(branches[exit.branch].issued + 1)
  leaving = @active & ((true_lanes & @eligible) ^ exit.flip)
  @eligible = all_lanes
  if leaving == 0 { return none }
  if leaving != @active { return :parted(leaving, exit, OpNumber(@next)) }
  @next = exit.ops
  none
}

inline fn LaneFile.calculate(edit self, op: Op, active: Mask) {
  proved require op.is_within(@registers.size)
  claim never panics
  claim @differs_only_in(active, old self)
  claim every lane in 0..lane_count {
    if has(active, lane) {
      identical(@state_of(lane), (old self).state_of(lane).after_calculation(op))
    }
  }

  claim @keeps_rows(old self, op)

  match op.action {
    :same => @unary(op, :same, active)
    :negate => @unary(op, :negate, active)
    :abs => @unary(op, :abs, active)
    :floor => @unary(op, :floor, active)
    :sqrt => @unary(op, :sqrt, active)
    :log2 => @unary(op, :log2, active)
    :sin => @unary(op, :sin, active)
    :cos => @unary(op, :cos, active)
    :add => @binary(op, :add, active)
    :subtract => @binary(op, :subtract, active)
    :multiply => @binary(op, :multiply, active)
    :divide => @binary(op, :divide, active)
    :min => @binary(op, :min, active)
    :max => @binary(op, :max, active)
    :less => @binary(op, :less, active)
    :at_most => @binary(op, :at_most, active)
    :equal => @binary(op, :equal, active)
    :select => @compute(op, active, (a, b, c, _) => if a != 0.0 { b } else { c })
    :select_less => @compute(op, active, (a, b, c, d) => if a < b { c } else { d })
    :product_plus => @compute(op, active, (a, b, c, _) => a * b + c)
    :product_minus => @compute(op, active, (a, b, c, _) => a * b - c)
    :minus_product => @compute(op, active, (a, b, c, _) => c - a * b)
    :sum_plus => @compute(op, active, (a, b, c, _) => a + b + c)
    :difference_plus => @compute(op, active, (a, b, c, _) => a - b + c)
    :sum_times => @compute(op, active, (a, b, c, _) => (a + b) * c)
    :difference_times => @compute(op, active, (a, b, c, _) => (a - b) * c)
    :distance => @compute(op, active, (a, b, _, _) => (a - b).abs())
    :norm => @compute(op, active, (a, b, _, _) => a * a + b * b)
    :square(square) => @square(op, square, active)
    :random => @draw(op.to, active)
    :paint => @paint(op.a, op.b, op.c, active)
    else => {}
  }
}

// Returns the lanes in which the op's condition is true, whether or not they're active.
inline fn LaneFile.passing_lanes(self, op: Op) -> Mask {
  require op.is_within(@registers.size)
  claim every lane in 0..lane_count { has(result, lane) == @state_of(lane).passes(op) }

  match op.action {
    :branch(_) => @true_lanes(op.a)
    :branch_less(_) | :and_less => @test(op, (a, b, _) => a < b)
    :branch_at_most(_) => @test(op, (a, b, _) => a <= b)
    :branch_equal(_) => @test(op, (a, b, _) => a == b)
    :branch_norm_less(_) | :and_norm_less => @test(op, (a, b, c) => a * a + b * b < c)
    :branch_norm_at_most(_) => @test(op, (a, b, c) => a * a + b * b <= c)
    :branch_norm_more(_) => @test(op, (a, b, c) => a * a + b * b > c)
    :branch_norm_at_least(_) => @test(op, (a, b, c) => a * a + b * b >= c)
    else => 0
  }
}

inline fn LaneFile.unary(edit self, op: Op, unary: Unary, active: Mask) {
  @write(op.to, unary_row(unary, @registers[op.a]), active)
}

inline fn LaneFile.binary(edit self, op: Op, binary: Binary, active: Mask) {
  @write(op.to, binary_row(binary, @registers[op.a], @registers[op.b]), active)
}

// The compiler doesn't load a row that the formula ignores.
inline fn LaneFile.compute(
  edit self,
  op: Op,
  active: Mask,
  formula: fn(F64, F64, F64, F64) -> F64,
) {
  (a, b, c, d) = (@registers[op.a], @registers[op.b], @registers[op.c], @registers[op.d])
  values = row_by(lane => formula(a[lane], b[lane], c[lane], d[lane]))
  @write(op.to, values, active)
}

inline fn LaneFile.square(edit self, op: Op, square: Square, active: Mask) {
  proved require op.action == :square(square)
  claim @differs_only_in(active, old self)
  claim every lane in 0..lane_count {
    if has(active, lane) {
      identical(@state_of(lane), (old self).state_of(lane).after_calculation(op))
    }
  }

  claim @keeps_rows(old self, op)

  (x, y) = (copy @registers[op.a], copy @registers[op.b])
  var cross = match square.doubling {
    :x => row_by(lane => (x[lane] + x[lane]) * y[lane])
    :y => row_by(lane => x[lane] * (y[lane] + y[lane]))
    :product => row_by(lane => x[lane] * y[lane] * 2.0)
  }

  if square.is_folded { cross = unary_row(:abs, cross) }
  if square.subtracts_d {
    cross = binary_row(:subtract, cross, @registers[op.d])
  } else {
    cross = binary_row(:add, cross, @registers[op.d])
  }

  real = row_by(lane => x[lane] * x[lane] - y[lane] * y[lane] + @registers[op.c][lane])
  @write(op.a, real, active)
  @write(op.b, cross, active)
}

inline fn LaneFile.test(self, op: Op, holds: fn(F64, F64, F64) -> Bool) -> Mask {
  (a, b, c) = (@registers[op.a], @registers[op.b], @registers[op.c])
  lanes_where(lane => holds(a[lane], b[lane], c[lane]))
}
