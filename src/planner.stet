// Turns a kernel into a plan.
//
// Within a trace, an instruction that only computes becomes a value, and gets an op only when
// something needs it. What's the same for every pixel is worked out here, just once. A register is
// written when lanes leave the trace, if it's live where they're going. So a value that's only used
// after a loop is worked out once, and not on each pass.
part planner_exits, planner_loops, planner_ops, planner_squares

import ./arithmetic { binary_number, unary_number }
import ./clearing { Clearing }
import ./flow { Flow, Trace }
import ./kernel { Kernel, Position }
import ./lane_model { binary_value, unary_value, value_of }
import ./lane_vectors { all_lanes }
import ./operations { Binary, Operation, Register, Unary }
import ./plan {
  Access, Action, Constant, Counter, Doubling, Entry, EscapeLoop, Exit, Landmark, Link, Op, Plan,
  Slot, Square, Steps,
}

// A value's place among those of the trace that's being planned.
type ValueNumber = Size

type Formula =
  | given  // It's in its row already.
  | unary(Unary, ValueNumber)
  | binary(Binary, ValueNumber, ValueNumber)
  | select(ValueNumber, ValueNumber, ValueNumber)

fn Formula.each_operand(self, visit: fn(ValueNumber)) {
  match self {
    :given => {}
    :unary(_, a) => visit(a)
    :binary(_, a, b) => for operand in [a, b] { visit(operand) }
    :select(a, b, c) => for operand in [a, b, c] { visit(operand) }
  }
}

fn Formula.reads_only_before(self, value: ValueNumber) -> Bool {
  match self {
    :given => true
    :unary(_, a) => a < value
    :binary(_, a, b) => a < value and b < value
    :select(a, b, c) => a < value and b < value and c < value
  }
}

type Value {
  formula: Formula,
  home: Slot,  // The row that holds it, once it's ready.
  is_ready: Bool,
  number: F64? = none,  // What it is, if it's the same for every pixel.
  cell: Cell? = none,
}

// A value that's exactly an address plus an offset. The address has been used, so it's a whole
// number in every lane that's still running, and whole numbers add up the same in any order.
type Cell { address: ValueNumber, offset: i32 }

// The most that one instruction can add to a Cell's offset, so that a trace's total fits.
const max_offset_change = Int(i32.max_value()) / flow.max_trace_size

// What's known of a register throughout the kernel.
type RegisterFacts { writes: Size = 0, number: F64? = none }

type Planner {
  kernel: read Kernel,
  width: Size,
  height: Size,
  flow: Flow,
  registers: List<RegisterFacts>,
  last_writes: List<Position?>,  // Each register's, up to the end of this trace.
  overwrites: List<Overwrite?>,  // One for each register, which is none outside `write_at_once`.
  copy_rows: List<Slot> = [],    // Every `write_at_once` keeps its copies in these.
  row_count: Size,
  constants: List<Constant> = [],
  ops: List<Op> = [],
  landmarks: List<Landmark> = [],
  escape_loops: List<EscapeLoop> = [],

  // The rest are for one trace at a time.
  trace: Trace = Trace { head: 0, end: 0 },
  counted_to: Position = 0,  // The instructions before this one have been counted by some op.
  values: List<Value> = [],
  contents: Map<Size, ValueNumber> = Map(),  // What each register that it has used holds now.
  trace_ops: List<Op> = [],
  aimed_at: ValueNumber? = none,
}
  claim every number, value in @values { value.formula.reads_only_before(number) }

// With no ops, the warp runs every instruction by itself, and so writes every register.
pub fn empty_plan(kernel: Kernel) -> Plan {
  claim terminates
  claim result.follows(kernel) and result.is_empty_for(kernel)

  count = kernel.register_count
  Plan {
    row_count: count + 2,
    ops: [],
    landmarks: [],
    escape_loops: [],
    entries: List.filled(kernel.code.size + 1, none),
    constants: [],
    clearing: Clearing.of_all(kernel),
    columns: Slot(count),
    rows: Slot(count + 1),
    may_draw: kernel.may_draw,
  }
}

// The plan is only for a picture of this size.
pub fn plan_of(kernel: Kernel, width: Size, height: Size) -> Plan {
  claim terminates
  claim result.follows(kernel)

  made = draft_plan(kernel, width, height)
  if not made.follows(kernel) {
    panic("the planner has changed where lanes go, or their steps")
  }

  made
}

fn draft_plan(kernel: Kernel, width: Size, height: Size) -> Plan {
  flow = Flow.of(kernel)
  var registers = List.filled(kernel.register_count, RegisterFacts {})
  for at in 0..kernel.code.size {
    if kernel.written_at(at) is some(register) { registers[register.number].writes += 1 }
  }

  for edit facts in registers {
    if facts.writes == 0 { facts.number = 0.0 }
  }

  clearing = Clearing.of(kernel, flow, register => registers[register.number].writes > 0)
  traces = copy flow.traces
  var planner = Planner {
    kernel,
    width,
    height,
    flow,
    registers,
    last_writes: List.filled(kernel.register_count, none),
    overwrites: List.filled(kernel.register_count, none),
    row_count: kernel.register_count + 3,
  }

  var entries = List<Entry?>.filled(kernel.code.size + 1, none)
  for trace in traces { entries[trace.head] = planner.plan_trace(trace) }
  for edit op in planner.ops {
    if edit op.action is :jump(link) { link.entry = entries[link.to] }
  }

  Plan {
    row_count: planner.row_count,
    columns: planner.columns(),
    rows: planner.rows(),
    ops: take planner.ops,
    landmarks: take planner.landmarks,
    escape_loops: take planner.escape_loops,
    constants: take planner.constants,
    entries,
    clearing,
    may_draw: kernel.may_draw,
  }
}

fn Planner.columns(self) -> Slot { Slot(@kernel.register_count) }

fn Planner.rows(self) -> Slot { Slot(@kernel.register_count + 1) }

// Nothing writes this row.
fn Planner.zeros(self) -> Slot { Slot(@kernel.register_count + 2) }

fn Planner.new_row(edit self) -> Slot {
  @row_count += 1
  Slot(@row_count - 1)
}

fn Planner.plan_trace(edit self, trace: Trace) -> Entry {
  (@trace, @counted_to) = (trace, trace.head)
  @values.clear()
  @contents.clear()
  @aimed_at = none
  for at in trace.head..trace.end {
    if @kernel.written_at(at) is some(register) { @last_writes[register.number] = at }
  }

  var next = trace.end
  for at in trace.head..trace.end {
    match copy @kernel.code[at] {
      :compute(operation) => @plan_operation(operation, at)
      :branch(index) => @plan_branch(index, at)
      :jump(to) => next = to
    }
  }

  steps = @count_steps(trace.end)
  @write_live_registers(next)
  if next == trace.head and @escape_loop(trace) is some(escape) {
    @trace_ops.push(Op.of(:repeat(steps, @escape_loops.size), 0, []))
    @escape_loops.push(escape)
    @jump(next, 0)
  } else {
    @jump(next, steps)
  }

  Entry { op: @place_ops(0, next), reach: Steps(trace.end - trace.head) }
}

// Returns the steps that no op has counted yet, up to this position.
fn Planner.count_steps(edit self, end: Position) -> Steps {
  Steps(end - replace(edit @counted_to, end))
}

// Moves the trace's newest ops, which lead to this head, to the plan. Returns the number of the
// first.
fn Planner.place_ops(edit self, from: Size, head: Position) -> plan.OpNumber {
  first = plan.OpNumber(@ops.size)
  var reach = @trace_ops[from..].sum(op => Int(op.action.steps()))
  var aimed: Slot? = none
  for op in @trace_ops[from..] {
    at = if reach == 0 { head } else { @trace.end - reach }
    @landmarks.push(Landmark { at, reach: Steps(reach), aimed })
    aimed = op.aim_after(aimed)
    reach -= op.action.steps()
  }

  @ops.extend(@trace_ops[from..])
  @trace_ops.truncate(from)
  first
}

fn Planner.plan_operation(edit self, operation: Operation, at: Position) {
  match operation {
    :input(to, :column) => @contents[to.number] = @given(@columns())
    :input(to, :row) => @contents[to.number] = @given(@rows())
    :input(to, :width) => @fix(to, F64(@width))
    :input(to, :height) => @fix(to, F64(@height))
    :set(to, number) => @fix(to, number)
    :random(to) => @fetch(to, :random, [])
    :unary(to, :same, a) => @contents[to.number] = @read(a)
    :unary(to, op, a) => @define(to, :unary(op, @read(a)))
    :binary(to, op, a, b) => @plan_binary(to, op, @read(a), @read(b))
    :select(to, condition, a, b) => @define(to, :select(@read(condition), @read(a), @read(b)))
    :look_up(to, address) => @fetch(to, :look_up(@access(at, 0)), [@read(address)])
    :load(to, address) => {
      cell = @aim_at(@read(address))
      @fetch(to, :load(@access(at, cell.offset)), [cell.address])
    }
    :store(address, from) => {
      cell = @aim_at(@read(address))
      @act(:store(@access(at, cell.offset)), [cell.address, @read(from)])
    }
    :paint(red, green, blue) => @act(:paint, [@read(red), @read(green), @read(blue)])
  }
}

fn Planner.plan_binary(edit self, to: Register, op: Binary, a: ValueNumber, b: ValueNumber) {
  moved = match op {
    :add => @moved_cell(a, b, 1) else @moved_cell(b, a, 1)
    :subtract => @moved_cell(a, b, -1)
    else => none
  }

  some(cell) = moved else return @define(to, :binary(op, a, b))
  @define(to, :binary(:add, cell.address, @constant(@new_row(), F64(cell.offset))))
  @values[@read(to)].cell = cell
}

// Returns the cell that's some whole number away from another. Adding 0 can turn -0 into 0, and
// subtracting it can't, so that's left to the instruction.
fn Planner.moved_cell(self, from: ValueNumber, distance: ValueNumber, sign: Int) -> Cell? {
  (cell, number) = (try @values[from].cell, try @values[distance].number)
  change = try number.to_int(-max_offset_change, max_offset_change)
  if change == 0 or F64(change) != number { return none }
  Cell { ..cell, offset: i32(cell.offset + sign * change) }
}

// Has the lanes grouped for a load or a store at this address, unless they are already.
fn Planner.aim_at(edit self, address: ValueNumber) -> Cell {
  cell = @values[address].cell else Cell { address, offset: 0 }
  @values[address].cell = cell
  if @aimed_at != cell.address { @act(:aim, [cell.address]) }
  @aimed_at = cell.address
  cell
}

fn Planner.access(edit self, at: Position, offset: i32) -> Access {
  Access { steps: @count_steps(at + 1), at, offset }
}

// Adds an op that has to run just here, even if nothing reads its result, since it may stop a lane
// or use up a random number.
fn Planner.fetch(edit self, to: Register, action: Action, operands: [ValueNumber]) {
  home = @home_for(to)
  op = @op_on(action, home, operands)
  @trace_ops.push(op)
  @contents[to.number] = @given(home)
}

// Adds an op that writes no row.
fn Planner.act(edit self, action: Action, operands: [ValueNumber]) {
  op = @op_on(action, 0, operands)
  @trace_ops.push(op)
}

fn Planner.plan_branch(edit self, index: Size, at: Position) {
  (register, target, leaves_if) = @exit_of(index)
  @write_shared_registers(target, at)
  (test, slots) = @test_for(@read(register))

  // Only the lanes that leave run the exit's ops, so what those work out isn't ready for the rest.
  (start, was_ready) = (@trace_ops.size, @values.map(value => value.is_ready))
  @write_live_registers(target)
  @jump(target, 0)
  for number, is_ready in was_ready { @values[number].is_ready = is_ready }

  flip = if leaves_if { 0 } else { all_lanes }
  exit = Exit { steps: @count_steps(at + 1), branch: index, flip, ops: @place_ops(start, target) }
  @trace_ops.push(Op.of(test.action(exit), 0, slots))
  @aimed_at = none  // Other lanes may run before the next op does.
}

fn Planner.exit_of(self, index: Size) -> (Register, Position, Bool) {
  branch = @kernel.branches[index]
  (branch.condition, branch.target(), branch.jumps_if_true())
}

fn Planner.add_value(edit self, value: Value) -> ValueNumber {
  require value.formula.reads_only_before(@values.size)

  @values.push(value)
  @values.size - 1
}

fn Planner.given(edit self, home: Slot, number: F64? = none) -> ValueNumber {
  @add_value(Value { formula: :given, home, is_ready: true, number })
}

fn Planner.constant(edit self, home: Slot, number: F64) -> ValueNumber {
  @constants.push(Constant { slot: home, number })
  @given(home, number)
}

fn Planner.read(edit self, register: Register) -> ValueNumber {
  if @contents.get(register.number) is some(value) { return value }

  value = @given(Slot(register.number), @registers[register.number].number)
  @contents[register.number] = value
  value
}

// A value can go straight to its register if nothing else ever does, and no lane needs what was
// there at the head.
fn Planner.home_for(edit self, register: Register) -> Slot {
  if @is_written_once(register, @trace.head) { Slot(register.number) } else { @new_row() }
}

fn Planner.is_written_once(self, register: Register, dead_at: Position) -> Bool {
  @registers[register.number].writes == 1 and not @flow.is_live(register, dead_at)
}

// Gives the register a constant. If it never holds another when it's read, later traces know that.
fn Planner.fix(edit self, to: Register, number: F64) {
  is_fixed = @is_written_once(to, 0)
  if is_fixed { @registers[to.number].number = number }
  home = if is_fixed { Slot(to.number) } else { @new_row() }
  @contents[to.number] = @constant(home, number)
}

fn Planner.define(edit self, to: Register, formula: Formula) {
  match formula {
    :unary(op, a) if @values[a].number is some(x) => @fix(to, unary_number(op, x))
    :binary(op, a, b) if @values[a].number is some(x) and @values[b].number is some(y) => {
      @fix(to, binary_number(op, x, y))
    }
    else => {
      home = @home_for(to)
      @contents[to.number] = @add_value(Value { formula, home, is_ready: false })
    }
  }
}

fn Planner.jump(edit self, head: Position, steps: Steps) {
  @trace_ops.push(Op.of(:jump(Link { steps, to: head }), 0, []))
}
