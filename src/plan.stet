// A kernel as the simulator runs it. Each trace becomes a few ops, which do the work of its
// instructions on whole rows of lanes, and count the steps that those would have taken.
part plan_check

import ./clearing { Clearing }
import ./flow { max_trace_size }
import ./kernel {
  Kernel, Position, a_step_stays_before, a_straight_run_stays_before, goals_are_rejoin_points,
  the_sides_meet_first,
}
import ./lane_vectors { Mask, all_lanes }
import ./post_dominators { nowhere }

// A row of the lane file. The kernel's registers come first, and then the plan's own rows.
pub type Slot = u32

// An op's place in the plan.
pub type OpNumber = u32

// The instructions that have been issued since the last op that counted any.
pub type Steps = u8

// An op reads up to four rows, and most write one. Any that it doesn't use repeat `a`.
pub data Op { action: Action, to: Slot, a: Slot, b: Slot, c: Slot, d: Slot }

// One that does several sums rounds after each, just as the separate instructions would.
pub type Action =
  | same
  | negate
  | abs
  | floor
  | sqrt
  | log2
  | sin
  | cos
  | add
  | subtract
  | multiply
  | divide
  | min
  | max
  | less
  | at_most
  | equal
  | select
  | select_less       // if a < b { c } else { d }
  | product_plus      // a * b + c
  | product_minus     // a * b - c
  | minus_product     // c - a * b
  | sum_plus          // a + b + c
  | difference_plus   // a - b + c
  | sum_times         // (a + b) * c
  | difference_times  // (a - b) * c
  | distance          // |a - b|
  | norm              // a * a + b * b
  | square(Square)    // Replaces a + b i with its square, plus c + d i.
  | random
  | paint
  | aim  // Groups the lanes by the addresses in a, for the loads and stores that follow.
  | load(Access)
  | store(Access)
  | look_up(Access)
  | and_less  // These make the next branch's condition false, in the lanes where their own is.
  | and_norm_less
  | branch(Exit)
  | branch_less(Exit)  // These test a < b and the like, and never write it to a row.
  | branch_at_most(Exit)
  | branch_equal(Exit)
  | branch_norm_less(Exit)  // These compare a * a + b * b with c.
  | branch_norm_at_most(Exit)
  | branch_norm_more(Exit)
  | branch_norm_at_least(Exit)
  | jump(Link)
  | repeat(steps: Steps, escape_loop: Size)  // Ends a pass, and has the warp run many more at once.

// Returns how many instructions the op counts.
pub fn Action.steps(self) -> Steps {
  match self {
    :load(access) | :store(access) | :look_up(access) => access.steps
    :jump(link) => link.steps
    :repeat(steps, _) => steps
    else => @exit()?.steps else 0
  }
}

pub fn Action.exit(self) -> Exit? {
  match self {
    :branch(exit) | :branch_less(exit) | :branch_at_most(exit) | :branch_equal(exit) => exit
    :branch_norm_less(exit) | :branch_norm_at_most(exit) => exit
    :branch_norm_more(exit) | :branch_norm_at_least(exit) => exit
    else => none
  }
}

// Whether the mask might have to change before the op that follows this one.
pub fn Action.can_pause(self) -> Bool {
  self is :load(_) | :store(_) | :look_up(_) | :repeat(_, _) or @exit() is not none
}

// The ways to write a complex square, which don't all round alike.
pub data Square {
  doubling: Doubling,
  is_folded: Bool,  // Whether the square's imaginary part loses its sign.
  subtracts_d: Bool,
}

// What's doubled in the imaginary part of (x + y i) squared.
pub type Doubling = x | y | product

// An instruction that can stop a lane. Its address is a plus the offset.
pub data Access { steps: Steps, at: Position, offset: i32 }

// A branch, at which some lanes may leave the trace while the others go on to the next op.
pub data Exit {
  steps: Steps,
  branch: Size,
  flip: Mask,     // No lanes if they leave when the condition is true, and otherwise all of them.
  ops: OpNumber,  // These write the registers that the leaving lanes will need, and then jump.
}

// The way from one trace to the next, or to the kernel's end, which has no entry.
pub data Link { steps: Steps, to: Position, entry: Entry? = none }

// A trace's first op, and the most instructions that a lane can run before it leaves the trace.
pub data Entry { op: OpNumber, reach: Steps }

// Where in the kernel the lanes that come to an op are, and how many instructions they can still
// run in that trace.
pub data Landmark {
  at: Position = 0,
  reach: Steps = 0,
  // The row whose addresses the lanes have been grouped by, if it's unchanged.
  aimed: Slot? = none,
}

// A loop that replaces x + y i with its square plus c + d i, until its norm passes the radius.
pub data EscapeLoop {
  head: Position,
  x: Slot,
  y: Slot,
  c: Slot,
  d: Slot,
  square: Square,
  radius: Slot,  // This is the same in every lane.
  stays_at_radius: Bool,
  exit: Exit,
  rejoin: Position,  // The exit goes straight here.
  steps_to_exit: Steps,
  steps_per_pass: Steps,
  counter: Counter?,
}

// A register that goes up or down by 1 on each pass, and the branch that compares it with a bound.
pub data Counter { count: Slot, step: F64, bound: Slot, branch: Size }

// A row that's the same in every lane of every patch.
pub data Constant { slot: Slot, number: F64 }

pub data Plan {
  row_count: Size,
  ops: List<Op>,
  landmarks: List<Landmark>,  // There's one for each op.
  escape_loops: List<EscapeLoop>,
  entries: List<Entry?>,  // There's one for each position that's a head.
  constants: List<Constant>,
  clearing: Clearing,
  columns: Slot,  // This row and the next are given each lane's column and row.
  rows: Slot,
  may_draw: Bool,  // If no lane can draw a random number, a patch needn't start their streams.
}
  where (every op in ops { op.is_within(row_count) })
    and (every escape in escape_loops { escape.is_within(row_count) })
    and (every constant in constants { constant.slot < row_count })
    and clearing.is_within(row_count)
    and columns < row_count
    and rows < row_count
    and ops.size <= u32.max_value()

// Whether the plan leaves every instruction to the warp, starts every register at 0, and starts
// the lanes' streams if the kernel needs them.
pub spec fn Plan.is_empty_for(self, kernel: Kernel) -> Bool {
  count = kernel.register_count
  @ops.is_empty()
    and @may_draw == kernel.may_draw
    and @row_count == count + 2
    and @columns == count
    and @rows == count + 1
    and @clearing.trail_limit == 0
    and @clearing.registers.size == count
    and every number, slot in @clearing.registers { slot == number }
}

pub fn Op.is_within(self, row_count: Size) -> Bool {
  @to < row_count and @a < row_count and @b < row_count and @c < row_count and @d < row_count
}

pub fn EscapeLoop.is_within(self, row_count: Size) -> Bool {
  @x < row_count
    and @y < row_count
    and @c < row_count
    and @d < row_count
    and @radius < row_count
    and if @counter is some(counter) {
      counter.count < row_count and counter.bound < row_count
    } else {
      true
    }
}

pub fn Op.of(action: Action, to: Slot, reads: [Slot]) -> Op {
  a = reads.first() else to
  Op { action, to, a, b: reads.get(1) else a, c: reads.get(2) else a, d: reads.get(3) else a }
}

// Returns the rows that a computing op writes, which may be the same one twice.
pub fn Op.written(self) -> [Slot; 2] {
  [@to, if @action is :square(_) { @b } else { @to }]
}

pub fn Op.may_write(self, slot: Slot) -> Bool {
  match @action {
    :square(_) => slot == @a or slot == @b
    :paint | :aim | :store(_) | :and_less | :and_norm_less => false
    else => slot == @to
  }
}

// Returns the row that the lanes are grouped by after this op. A branch may change the lanes.
pub fn Op.aim_after(self, aimed: Slot?) -> Slot? {
  if @action is :aim { return @a }
  if @action.exit() is none and aimed is some(slot) and not @may_write(slot) { slot } else { none }
}

pub fn Op.reads(self, slot: Slot) -> Bool { @a == slot or @b == slot or @c == slot or @d == slot }

pub fn Op.reading(self, row_for: fn(Slot) -> Slot) -> Op {
  Op { ..self, a: row_for(@a), b: row_for(@b), c: row_for(@c), d: row_for(@d) }
}
